// The rules of a round, written apart from the planner so that they can check it. They take the
// standings' word for who is being assessed. Each has its own function, whose name a failure shows.
import ./audition { Audition, DancerNumber, Entry, Role, TeacherNumber }
import ./round { Round, Watch }
import ./setup { Setup }
import ./standings { Standings }

// A round that has just been planned, and what it was planned from.
data Song { round: read Round, audition: read Audition, earlier: [Round], so_far: Standings }

pub fn check_round(round: Round, audition: Audition, earlier: [Round]) {
  song = Song { round, audition, earlier, so_far: Standings.of(audition, earlier) }
  expect song.everyone_dances_a_role_that_they_have()
  expect song.each_assessed_dancer_dances_or_sits_out()
  expect song.no_urgent_role_is_given_up_for_less()

  expect song.no_two_sitters_could_dance_together()
  expect song.it_is_each_sitters_turn()
  expect song.no_helper_has_a_sitters_place()
  expect song.no_helper_is_idle_beside_a_sitter()
  expect song.nobody_crosses_into_anothers_place()
  expect song.the_best_helpers_are_called()

  expect song.someone_is_watched()
  expect song.each_watch_can_be_done()
  expect song.no_teacher_watches_a_student()
  expect song.each_teacher_watches_all_that_they_can()
  expect song.someone_gets_closer_to_being_seen()
}

// ## Who dances

fn Song.everyone_dances_a_role_that_they_have(self) -> Bool {
  @round.couples.all(couple => Role.all.all(role => @has_role(couple.dancer(role), role)))
}

// Everyone who is being assessed has one partner or sits out, and nobody else sits out.
fn Song.each_assessed_dancer_dances_or_sits_out(self) -> Bool {
  sitting_out = @round.sitting_out()
  for number in 1..=@audition.dancers.size {
    dancing = @round.couples.count(couple => couple.has(number))
    sitting = sitting_out.count(sitter => sitter == number)
    is_right = if @so_far.is_assessing(number) { dancing + sitting == 1 } else { sitting == 0 }
    if not is_right { return false }
  }

  true
}

// Outside their turn off, nobody gives up their more urgent role for someone who is less urgent.
fn Song.no_urgent_role_is_given_up_for_less(self) -> Bool {
  @round.couples.all(couple => Role.all.all(role => {
    (dancer, missed) = (couple.dancer(role), role.other())
    urgency = @urgency(dancer, missed)
    @round.turns_off.has(dancer)
      or @urgency(dancer, role) >= urgency
      or @audition.dancers_in(missed)
        .any(other => other != dancer and @urgency(other, missed) >= urgency)
  }))
}

// ## Sitting out, helpers and crossing over

fn Song.no_two_sitters_could_dance_together(self) -> Bool {
  sitting_out = @round.sitting_out()
  could_lead = sitting_out.filter(sitter => @has_role(sitter, :leader))
  could_follow = sitting_out.filter(sitter => @has_role(sitter, :follower))
  could_lead.all(leader => could_follow.all(follower => follower == leader))
}

// In one of a sitter's roles, everyone who dances and is being assessed has had a turn off since
// the sitter did. One helper may dance it too, but only in the kept place.
fn Song.it_is_each_sitters_turn(self) -> Bool {
  @round.sitting_out().all(sitter => @audition.dancers[sitter - 1].roles.any(role => {
    assessed = @round.couples
      .map(couple => couple.dancer(role))
      .filter(dancer => @so_far.is_assessing(dancer))
    @helpers_only_have_kept_place(sitter, role)
      and assessed.all(dancer => @last_turn_off(dancer, role) >= @last_turn_off(sitter, role))
  }))
}

// That goes for each role in which the sitter is being assessed.
fn Song.no_helper_has_a_sitters_place(self) -> Bool {
  @round.sitting_out().all(sitter => {
    Role.all.all(role => @urgency(sitter, role) == 0 or @helpers_only_have_kept_place(sitter, role))
  })
}

// Nobody sits out beside an idle helper who could take the role that's short of dancers. Helpers
// choose their roles before anyone is switched, so a switch can leave one on the wrong side.
fn Song.no_helper_is_idle_beside_a_sitter(self) -> Bool {
  sitting_out = @round.sitting_out()
  if sitting_out.is_empty() or @may_need_switch() { return true }
  Role.all.any(role => {
    sitting_out.all(sitter => @has_role(sitter, role)) and @idle_helpers(role.other()).is_empty()
  })
}

// Someone who dances in their turn off takes a role in which they're being assessed, or else one in
// which they have nobody's place.
fn Song.nobody_crosses_into_anothers_place(self) -> Bool {
  @round.couples.all(couple => Role.all.all(role => {
    dancer = couple.dancer(role)
    if not @round.turns_off.has(dancer) or @urgency(dancer, role) > 0 { return true }
    @round.sitting_out().all(sitter => @urgency(sitter, role) == 0)
      and @idle_helpers(role).is_empty()
      and @so_far.is_assessing(couple.dancer(role.other()))
  }))
}

// No helper is called while a better one, who only dances that role, is left idle.
fn Song.the_best_helpers_are_called(self) -> Bool {
  Role.all.all(role => {
    idle = @idle_helpers(role).filter(dancer => not @has_role(dancer, role.other()))
    @round.couples.all(couple => {
      if @so_far.is_assessing(couple.dancer(role)) { return true }
      partner = Entry { dancer: couple.dancer(role.other()), role: role.other() }
      chosen = @drawbacks_of(couple.dancer(role), partner)
      idle.all(helper => @drawbacks_of(helper, partner) >= chosen)
    })
  })
}

// ## Who watches

// It may be the turn off of the only dancer who could have made a couple that can be watched.
fn Song.someone_is_watched(self) -> Bool {
  has_lists = @audition.teachers.any(teacher => not teacher.students.is_empty())
  not @round.watches.is_empty() or (has_lists and not @round.turns_off.is_empty())
}

// The couple dances, and the teacher is watching, has room for it and is only told once.
fn Song.each_watch_can_be_done(self) -> Bool {
  @round.watches.all(watch => {
    own = @round.watches.filter(other => other.teacher == watch.teacher)
    @round.couples.has(watch.couple)
      and @audition.teachers[watch.teacher - 1].is_watching
      and own.size <= @audition.setup.couples_per_teacher
      and own.count(other => other == watch) == 1
  })
}

fn Song.no_teacher_watches_a_student(self) -> Bool {
  @round.watches.all(watch => {
    not @audition.teachers[watch.teacher - 1].students.any(student => watch.couple.has(student))
  })
}

// Each has as many couples as they have room for, of those that they may watch and would learn
// from.
fn Song.each_teacher_watches_all_that_they_can(self) -> Bool {
  free = @round.couples
    .filter(couple => Role.all.any(role => @urgency(couple.dancer(role), role) > 0))
    .map(couple => free_to_watch(@audition, couple.leader, couple.follower))
  @audition.watching_teachers().all(teacher => {
    @round.watches.count(watch => watch.teacher == teacher)
      == min(free.count(teachers => teachers.has(teacher)), @audition.setup.couples_per_teacher)
  })
}

// While anyone needs seeing, only a turn off can excuse a song that brings nobody closer to it.
fn Song.someone_gets_closer_to_being_seen(self) -> Bool {
  @so_far.entries.all((_, standing) => standing.status is not :needs_seeing)
    or not @round.turns_off.is_empty()
    or @round.watches.any(watch => @is_a_step(watch))
}

// ## The end of an evening

// The entry has been seen enough, unless those who are here couldn't make up what's missing. Then
// the standings say so.
pub fn check_seen_if_possible(entry: Entry, audition: Audition, rounds: [Round]) {
  Entry { dancer, role } = entry
  ratings = rounds.flat_map(
    round => round.watches.filter(
      watch => watch.scores is not none and watch.couple.dancer(role) == dancer
    )
  )
  var partners = Set.of(ratings.map(watch => watch.couple.dancer(role.other())))
  var teachers = Set.of(ratings.map(watch => watch.teacher))
  Setup { required_partners, required_teachers, .. } = audition.setup
  if partners.size >= required_partners and teachers.size >= required_teachers { return }

  status = Standings.of(audition, rounds).entries[entry].status
  expect status is :too_few_partners | :too_few_teachers

  for partner in audition.dancers_in(role.other()).filter(partner => partner != dancer) {
    for teacher in free_to_watch(audition, dancer, partner) {
      partners.add(partner)
      teachers.add(teacher)
    }
  }

  expect partners.size < required_partners or teachers.size < required_teachers
}

// ## The terms that the rules use

fn Song.has_role(self, dancer: DancerNumber, role: Role) -> Bool {
  @audition.dancers[dancer - 1].roles.has(role)
}

fn Song.urgency(self, dancer: DancerNumber, role: Role) -> Int {
  @so_far.urgency(Entry { dancer, role })
}

fn Song.last_turn_off(self, dancer: DancerNumber, role: Role) -> Int {
  @earlier.find_last_where(round => {
    round.turns_off.has(dancer) and not round.couples.any(couple => couple.dancer(role) == dancer)
  }) else -1
}

// The teachers who are watching, and have neither of these two as a student.
fn free_to_watch(
  audition: Audition,
  one: DancerNumber,
  other: DancerNumber,
) -> List<TeacherNumber> {
  audition.watching_teachers().filter(teacher => {
    audition.teachers[teacher - 1].students.all(student => student != one and student != other)
  })
}

// Whether the lists keep away every teacher whose rating of this couple would help the entry.
fn Song.is_ruled_out(self, entry: Entry, partner: DancerNumber) -> Bool {
  seen = @so_far.entries[entry].seen
  only_lacks_teachers = seen.partners.size >= @audition.setup.required_partners
    and seen.teachers.size < @audition.setup.required_teachers
  @so_far.urgency(entry) > 0
    and free_to_watch(@audition, entry.dancer, partner)
      .all(teacher => only_lacks_teachers and seen.teachers.has(teacher))
}

fn Song.is_no_use(self, entry: Entry, partner: DancerNumber) -> Bool {
  met = @so_far.entries[entry].seen.partners
  (met.size < @audition.setup.required_partners and met.has(partner))
    or @is_ruled_out(entry, partner)
}

// One helper may dance `role` if someone opposite needs another partner than the sitter, and than
// everyone else who is being assessed in it. Otherwise none may.
fn Song.helpers_only_have_kept_place(self, sitter: DancerNumber, role: Role) -> Bool {
  assessed = @audition.dancers_in(role).filter(dancer => @urgency(dancer, role) > 0)
  is_place_kept = @round.couples.any(couple => {
    entry = Entry { dancer: couple.dancer(role.other()), role: role.other() }
    @is_no_use(entry, sitter)
      and assessed.all(partner => partner == entry.dancer or @is_no_use(entry, partner))
  })

  @round.couples.count(couple => not @so_far.is_assessing(couple.dancer(role)))
    <= Int(is_place_kept)
}

// Whether someone who lacks partners has begun to use them up, and has none left among those who
// only dance the opposite role, or else the lists rule out a partner for someone.
fn Song.may_need_switch(self) -> Bool {
  @so_far.entries.any((entry, standing) => {
    for partner in 1..=@audition.dancers.size {
      if @is_ruled_out(entry, partner) { return true }
    }

    met = standing.seen.partners
    standing.status is :needs_seeing
      and 0 < met.size < @audition.setup.required_partners
      and @audition.dancers_in(entry.role.other())
        .all(partner => met.has(partner) or @has_role(partner, entry.role))
  })
}

// The helpers who could dance `role`, and have no partner.
fn Song.idle_helpers(self, role: Role) -> List<DancerNumber> {
  @audition.dancers_in(role).filter(dancer => {
    not @so_far.is_assessing(dancer) and not @round.couples.any(couple => couple.has(dancer))
  })
}

// From the worst to the least: that the dance wouldn't count, that it wouldn't be watched, how
// often these two have danced together, and how much the helper has danced.
fn Song.drawbacks_of(self, helper: DancerNumber, partner: Entry) -> (Bool, Bool, Int, Int) {
  dances = @earlier.filter_map(round => round.couples.first_where(couple => couple.has(helper)))
  (
    @so_far.entries[partner].status is :needs_seeing and @is_no_use(partner, helper),
    @is_ruled_out(partner, helper),
    dances.count(couple => couple.dancer(partner.role) == partner.dancer),
    dances.size,
  )
}

// Whether scoring this watch gives someone who needs seeing a partner or a teacher that they lack.
fn Song.is_a_step(self, watch: Watch) -> Bool {
  Setup { required_partners, required_teachers, .. } = @audition.setup
  Role.all.any(role => {
    standing = @so_far.entries[Entry { dancer: watch.couple.dancer(role), role }]
    (partners, teachers) = (standing.seen.partners, standing.seen.teachers)
    standing.status is :needs_seeing
      and ((partners.size < required_partners
          and not partners.has(watch.couple.dancer(role.other())))
        or (teachers.size < required_teachers and not teachers.has(watch.teacher)))
  })
}
