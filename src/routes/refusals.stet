// What an organizer is told when there can't be a round, classes or a decision.
import error
import /src/core/audition { Entry, Role }
import /src/core/decisions { NoDecision }
import /src/core/placement { Cause, Refusal }
import /src/core/planner { NoRound }
import /src/core/setup { max_rounds }

pub fn for_round(reason: NoRound) -> error.Error {
  match reason {
    :all_settled =>
      error.conflict("Everyone is settled, so publish the classes.", code: "all_settled")
    :too_few_partners => error.conflict(
      "Some dancers have too few possible partners. The standings say who.",
      code: "too_few_partners",
    )
    :too_few_teachers => error.conflict("Too few teachers are watching.", code: "too_few_teachers")
    :held_up_by_lists(Entry { dancer, role }) => error.conflict(
      "Dancer {dancer} can't be seen enough as a {role}, because of the teachers' lists of students.",
      code: "too_few_teachers",
    )
    :does_not_fit(role, cause) => does_not_fit(role, cause)
    :too_many_rounds =>
      error.conflict("An audition has at most {max_rounds} rounds.", code: "too_many_rounds")
  }
}

pub fn for_classes(refusal: Refusal) -> error.Error {
  match refusal {
    :not_seen_enough(entry) => not_seen_enough(entry)
    :does_not_fit(role, cause) => does_not_fit(role, cause)
  }
}

pub fn for_decision(reason: NoDecision) -> error.Error {
  match reason {
    :not_seen_enough(entry) => not_seen_enough(entry)
    :does_not_fit(role) => error.conflict(
      "With this decision, no classes of {role}s could meet the levels' limits.",
      code: "does_not_fit",
    )
  }
}

fn not_seen_enough(entry: Entry) -> error.Error {
  Entry { dancer, role } = entry
  error.conflict("Dancer {dancer} hasn't been seen enough as a {role}.", code: "not_seen_enough")
}

fn does_not_fit(role: Role, cause: Cause) -> error.Error {
  match cause {
    :headcount =>
      error.conflict("The number of {role}s doesn't fit the levels' limits.", code: "does_not_fit")
    :decisions => error.conflict(
      "The {role}s' decisions can't be honored within the levels' limits.",
      code: "does_not_fit",
    )
  }
}
