// Proves that a dancer learns nothing but their own partner and their own placement, and that
// nobody with a pass is shown a decision or a list of students. Nothing calls this code.
part of state

// Every route that takes a pass. Add a case for each new one.
pub type FloorRequest = dancer | teacher(RoundNumber?) | rate(RoundNumber, DancerNumber, Scores)

type Outcome = to_dancer(DancerView) | to_teacher(TeacherView) | rated | refused(error.Error)

fn outcome_of(state: State, caller: SignedIn<Text>, tx: Tx, request: FloorRequest) -> Outcome
    fails nothing {
  {
    match request {
      :dancer => Outcome.to_dancer(state.dancer_view(caller))
      :teacher(round) => Outcome.to_teacher(state.teacher_view(caller, round))
      :rate(number, leader, scores) => {
        var draft = copy state

        // allow(lost-edit): only the refusal matters.
        draft.rate(tx, number, leader, scores)
        Outcome.rated
      }
    }
  } catch refusal {
    :refused(refusal)
  }
}

// Two states give a dancer the same reply, or the same refusal, if they agree on the names, the
// number of rounds, and the dancer's own partner and levels. All else may differ, including every
// score, decision and list of students, the other couples, the turns off, everyone else's class and
// the order within one.
pub proof fn dancer_learns_nothing_else(
  one: State,
  other: State,
  caller: SignedIn<Text>,
  tx: Tx,
  request: FloorRequest,
  pass: Pass,
  me: DancerNumber,
  latest: Size,
) {
  key = (pass.organizer, pass.audition)
  song = (pass.organizer, pass.audition, latest)

  require tx.user_id == caller.id, pass.holder == :dancer(me)
  require one.passes.row(caller.id) == pass, other.passes.row(caller.id) == pass
  require one.rounds.count_in(:under(key)) == latest, other.rounds.count_in(:under(key)) == latest
  require have_same_names(one.auditions.row(key), other.auditions.row(key))
  require have_same_partner(one.rounds.row(song), other.rounds.row(song), me)
  require have_same_levels(one.placements.row(key), other.placements.row(key), me)

  claim if outcome_of(one, caller, tx, request) returns reply
      and outcome_of(other, caller, tx, request) returns other_reply {
    identical(reply, other_reply)
  }

  unfold outcome_of
  unfold State.dancer_view
  if (one.auditions.row(key), other.auditions.row(key)) is (some(first), some(second)) {
    if (one.rounds.row(song), other.rounds.row(song)) is (some(a), some(b)) {
      same_partner_same_dance(a, b, first, second, me)
    }

    if (one.placements.row(key), other.placements.row(key)) is (some(a), some(b)) {
      same_levels_same_places(a, b, first, second, me)
    }
  }
}

// Two states give a teacher the same reply, or the same refusal, if they agree on the dancers, the
// teachers' names and the rounds, and on whether the classes are published. The decisions, the
// classes and the lists of students may differ.
pub proof fn teacher_learns_no_decision_or_list(
  one: State,
  other: State,
  caller: SignedIn<Text>,
  tx: Tx,
  request: FloorRequest,
  pass: Pass,
) {
  key = (pass.organizer, pass.audition)

  require tx.user_id == caller.id, pass.holder is :teacher(_)
  require one.passes.row(caller.id) == pass, other.passes.row(caller.id) == pass
  require identical(one.rounds, other.rounds)
  require (one.placements.row(key) is none) == (other.placements.row(key) is none)
  require (one.auditions.row(key), other.auditions.row(key)) is (some(a), some(b))
    and a.dancers == b.dancers
    and a.teachers.size == b.teachers.size
    and every i, teacher in a.teachers { teacher.name == b.teachers[i].name }

  claim if outcome_of(one, caller, tx, request) returns reply
      and outcome_of(other, caller, tx, request) returns other_reply {
    identical(reply, other_reply)
  }

  unfold outcome_of
  unfold State.teacher_view
}

proof fn same_partner_same_dance(
  one: Round,
  other: Round,
  first: Audition,
  second: Audition,
  me: DancerNumber,
) {
  require have_same_names(first, second), have_same_partner(one, other, me)
  claim if dance_of(me, one, first) returns dance
      and dance_of(me, other, second) returns other_dance {
    identical(dance, other_dance)
  }

  unfold dance_of
}

proof fn same_levels_same_places(
  one: Placement,
  other: Placement,
  first: Audition,
  second: Audition,
  me: DancerNumber,
) {
  require have_same_names(first, second), have_same_levels(one, other, me)
  claim if places_of(me, one, first) returns places
      and places_of(me, other, second) returns other_places {
    identical(places, other_places)
  }

  unfold places_of
  prove every role: Role {
    one.level_of(Entry { dancer: me, role }) == other.level_of(Entry { dancer: me, role })
  }
}

spec fn have_same_names(one: Audition?, other: Audition?) -> Bool {
  (some(a), some(b)) = (one, other) else return false
  a.dancers.size == b.dancers.size
    and (every i, dancer in a.dancers { dancer.name == b.dancers[i].name })
    and a.setup.levels.size == b.setup.levels.size
    and every i, level in a.setup.levels { level.name == b.setup.levels[i].name }
}

spec fn have_same_partner(one: Round?, other: Round?, me: DancerNumber) -> Bool {
  (some(a), some(b)) = (one, other) else return one is none and other is none
  every couple: Couple {
    not couple.has(me) or a.couples.has(couple) == b.couples.has(couple)
  }
}

spec fn have_same_levels(one: Placement?, other: Placement?, me: DancerNumber) -> Bool {
  (some(a), some(b)) = (one, other) else return one is none and other is none
  every role: Role {
    a.classes(role).find_where(class => class.has(me))
      == b.classes(role).find_where(class => class.has(me))
  }
}
