// The rules on who sits out, in terms of a round as it's stored. `planner.next_round` claims them.
import ./audition { Audition, DancerNumber, Entry, Role }
import ./rotation { last_turn_off }
import ./round { Round }
import ./setup { Setup }
import ./standings { Standings }

pub spec fn is_fair(round: Round, audition: Audition, so_far: Standings, earlier: [Round]) -> Bool {
  opaque

  accounts_for_everyone(round, so_far)
    and leaves_no_couple_out(round, audition)
    and helpers_unseat_nobody(round, so_far, audition.setup)
    and (takes_turns_in(:leader, round, audition, so_far, earlier)
      or takes_turns_in(:follower, round, audition, so_far, earlier))
}

pub spec fn dances(dancer: DancerNumber, role: Role, round: Round) -> Bool {
  any couple in round.couples { couple.dancer(role) == dancer }
}

pub spec fn has_partner(dancer: DancerNumber, round: Round) -> Bool {
  dances(dancer, :leader, round) or dances(dancer, :follower, round)
}

pub spec fn sits_out(dancer: DancerNumber, round: Round) -> Bool {
  round.turns_off.has(dancer) and not has_partner(dancer, round)
}

// Everyone who is being assessed dances or has a turn off recorded, and nobody else has a turn off.
pub spec fn accounts_for_everyone(round: Round, so_far: Standings) -> Bool {
  every dancer: DancerNumber {
    if round.turns_off.has(dancer) {
      so_far.is_assessing(dancer)
    } else {
      has_partner(dancer, round) or not so_far.is_assessing(dancer)
    }
  }
}

// No two dancers sit out a song that they could dance together.
pub spec fn leaves_no_couple_out(round: Round, audition: Audition) -> Bool {
  every leader in round.turns_off {
    every follower in round.turns_off {
      leader == follower
        or has_partner(leader, round)
        or has_partner(follower, round)
        or not audition.has(Entry { dancer: leader, role: :leader })
        or not audition.has(Entry { dancer: follower, role: :follower })
    }
  }
}

// All of the round's turns off are in `role`. Whoever has one either dances their other role, or
// sits out in their turn. If they aren't being assessed in that other role, it's short of dancers,
// and nobody sits out who is being assessed in it.
pub spec fn takes_turns_in(
  role: Role,
  round: Round,
  audition: Audition,
  so_far: Standings,
  earlier: [Round],
) -> Bool {
  every dancer in round.turns_off {
    audition.has(Entry { dancer, role })
      and not dances(dancer, role, round)
      and if has_partner(dancer, round) {
        so_far.urgency(Entry { dancer, role: role.other() }) > 0
          or (is_short_of(role.other(), round, audition, so_far)
            and seats_nobody_assessed_in(role.other(), round, so_far))
      } else {
        is_turn_of(dancer, role, round, so_far, earlier)
          and is_short_of(role.other(), round, audition, so_far)
      }
  }
}

spec fn seats_nobody_assessed_in(role: Role, round: Round, so_far: Standings) -> Bool {
  every dancer in round.turns_off {
    has_partner(dancer, round) or so_far.urgency(Entry { dancer, role }) == 0
  }
}

// Nobody who is being assessed dances `role`, and has gone longer without a turn off in it.
spec fn is_turn_of(
  sitter: DancerNumber,
  role: Role,
  round: Round,
  so_far: Standings,
  earlier: [Round],
) -> Bool {
  every couple in round.couples {
    dancer = couple.dancer(role)
    not so_far.is_assessing(dancer)
      or last_turn_off(sitter, role, earlier) <= last_turn_off(dancer, role, earlier)
  }
}

// Of those who only dance `role`, everyone has a partner, apart from one if a place is kept
// opposite them. Without this, a round in which a whole role sat out would count as fair.
pub spec fn is_short_of(role: Role, round: Round, audition: Audition, so_far: Standings) -> Bool {
  opaque

  every first: DancerNumber {
    every second: DancerNumber {
      (first == second and is_place_kept(role.other(), round, so_far, audition.setup))
        or not is_spare(first, role, round, audition)
        or not is_spare(second, role, round, audition)
    }
  }
}

pub spec fn is_spare(dancer: DancerNumber, role: Role, round: Round, audition: Audition) -> Bool {
  audition.has(Entry { dancer, role })
    and not audition.has(Entry { dancer, role: role.other() })
    and not dances(dancer, role, round)
}

// Nobody sits out two songs running while a rival dances in both of them.
pub proof fn nobody_is_passed_over_twice(
  role: Role,
  round: Round,
  audition: Audition,
  so_far: Standings,
  earlier: [Round],
  sitter: DancerNumber,
  rival: DancerNumber,
) {
  require takes_turns_in(role, round, audition, so_far, earlier)
  require so_far.is_assessing(rival) and dances(rival, role, round)
  claim if earlier.last() is some(previous)
      and sits_out(sitter, previous)
      and sits_out(sitter, round) {
    not dances(rival, role, previous)
  }
}

// Nobody sits out while a helper dances a role in which they're being assessed, apart from the one
// kept place.
pub spec fn helpers_unseat_nobody(round: Round, so_far: Standings, setup: Setup) -> Bool {
  every dancer in round.turns_off {
    has_partner(dancer, round) or every role: Role {
      so_far.urgency(Entry { dancer, role }) == 0 or has_no_spare_helper(role, round, so_far, setup)
    }
  }
}

pub spec fn has_no_spare_helper(role: Role, round: Round, so_far: Standings, setup: Setup) -> Bool {
  opaque

  round.couples.count(couple => not so_far.is_assessing(couple.dancer(role)))
    <= Int(is_place_kept(role, round, so_far, setup))
}

// Whether someone who dances opposite `role` has no use for anyone who is being assessed in it,
// since each is a partner whom they've used up, or whom the lists of students rule out.
pub spec fn is_place_kept(role: Role, round: Round, so_far: Standings, setup: Setup) -> Bool {
  any couple in round.couples {
    so_far.needs_helper(Entry { dancer: couple.dancer(role.other()), role: role.other() }, setup)
  }
}
