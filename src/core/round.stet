// One song: who dances with whom, who sits out, who watches, and the scores that they gave.
import json { Json }
import server/store
import ./audition { DancerNumber, Role, TeacherNumber }

pub type RoundNumber = Int where it >= 1

pub data Couple { leader: DancerNumber, follower: DancerNumber }

pub fn Couple.dancer(self, role: Role) -> DancerNumber {
  if role is :leader { @leader } else { @follower }
}

pub fn Couple.has(self, dancer: Int) -> Bool { @leader == dancer or @follower == dancer }

pub type Score = Int where 1 <= it <= 10
pub data Scores is Json { leader: Score, follower: Score }

pub fn Scores.of(self, role: Role) -> Score {
  if role is :leader { @leader } else { @follower }
}

// A teacher who is told to watch a couple. It has no scores until they rate it.
pub data Watch { teacher: TeacherNumber, couple: Couple, scores: Scores? = none }

// `turns_off` has those whose turn it was to sit out, in the order that their turns came. Any who
// are also in a couple crossed over to their other role instead.
pub type Round {
  pub readonly couples: List<Couple>,
  pub readonly turns_off: List<DancerNumber>,
  pub readonly watches: List<Watch>,
}
  // No dancer has two partners, or is their own.
  claim every couple in @couples { couple.leader != couple.follower }
  // allow(slow-guard): a round has at most 250 couples, and only the store reads one.
  claim every i in 0..@couples.size {
    every j in 0..i {
      not @couples[j].has(@couples[i].leader) and not @couples[j].has(@couples[i].follower)
    }
  }

// The field was `sitting_out` before anyone could cross over, and saved rounds still have that
// name. In those old rounds, everyone with a turn off did sit out.
pub Round is store.Row { turns_off as "sitting_out" }

// Returns none if someone would dance twice.
pub fn Round.of(
  take couples: List<Couple>,
  take turns_off: List<DancerNumber>,
  take watches: List<Watch>,
) -> Round? {
  claim if result is some(round) {
    round.couples == couples and round.turns_off == turns_off and round.watches == watches
  }

  for i, couple in couples {
    if couple.leader == couple.follower { return none }
    if couples[..i].any(earlier => earlier.has(couple.leader) or earlier.has(couple.follower)) {
      return none
    }
  }

  Round { couples, turns_off, watches }
}

// Those who are still being assessed and got no partner.
pub fn Round.sitting_out(self) -> List<DancerNumber> {
  claim every dancer: DancerNumber {
    result.has(dancer)
      == (@turns_off.has(dancer)
        and every couple in @couples { couple.leader != dancer and couple.follower != dancer })
  }

  @turns_off.filter(dancer => not @couples.any(couple => couple.has(dancer)))
}

// Records or corrects a teacher's scores for the couple that `leader` leads. Returns false if they
// weren't told to watch it.
pub fn Round.rate(edit self, teacher: TeacherNumber, leader: DancerNumber, scores: Scores) -> Bool {
  claim result
    == (old @watches).any(watch => watch.teacher == teacher and watch.couple.leader == leader)
  claim @is_same_apart_from_scores_of(teacher, old self)

  // The scores go to that couple, and to no other.
  claim result == @watches.any(
    watch => watch.teacher == teacher and watch.couple.leader == leader and watch.scores == scores
  )
  claim every i, watch in @watches { watch.couple.leader == leader or watch == (old @watches)[i] }

  at = @watches.find_where(watch => watch.teacher == teacher and watch.couple.leader == leader)
    else return false
  @watches[at].scores = scores
  true
}

pub fn Round.is_same_apart_from_scores_of(self, teacher: TeacherNumber, before: Round) -> Bool {
  @couples == before.couples
    and @turns_off == before.turns_off
    and @watches.size == before.watches.size
    and every i, watch in @watches {
      was = before.watches[i]
      watch.teacher == was.teacher
        and watch.couple == was.couple
        and (watch.teacher == teacher or watch.scores == was.scores)
    }
}
