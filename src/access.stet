// Who may see and do what. Routes get their rows from these functions, and don't test the caller
// themselves.
part of state

// ## Organizers
// An organizer may see all of their own auditions. Someone else's gets 404, as if it didn't exist.

// From the oldest to the newest.
pub fn State.audition_ids(self, caller: SignedIn<Text>) -> List<Text> {
  @auditions.all().under(caller.id).keys().map(((_, id)) => copy id)
}

pub fn State.audition(self, caller: SignedIn<Text>, id: Str) -> Audition {
  error.found(@auditions.get((caller.id, id)))
}

// Returns the new audition's id.
pub fn State.add_audition(edit self, edit tx: Tx, take audition: Audition) -> Text {
  id = tx.new_id()
  @auditions.insert((tx.user_id, id), audition)
  id
}

pub fn State.audition_to_change(self, tx: Tx, id: Str) -> Audition {
  @check_not_published(tx.user_id, id)
  error.found(@auditions.get((tx.user_id, id)))
}

fn State.check_not_published(self, organizer: Str, id: Str) {
  if @placements.has((organizer, id)) {
    fail error.conflict("The classes have been published, and are final.", code: "published")
  }
}

pub fn State.save_audition(edit self, tx: Tx, id: Str, take audition: Audition) {
  @auditions.put((tx.user_id, id), audition)
}

pub fn State.remove_audition(edit self, tx: Tx, id: Str) {
  if not @auditions.has((tx.user_id, id)) { fail error.not_found() }
  @auditions.remove((tx.user_id, id))
  @placements.remove((tx.user_id, id))
  _ = @rounds.remove_range(:under((tx.user_id, id)))
  _ = @passes.remove_range_by(it => it.audition, :under((tx.user_id, id)))
}

pub fn State.round_count(self, caller: SignedIn<Text>, id: Str) -> Int {
  @rounds.count_under((caller.id, id))
}

pub fn State.round(self, caller: SignedIn<Text>, id: Str, number: Int) -> Round {
  error.found(@rounds.get((caller.id, id, number)))
}

pub fn State.rounds_of(self, caller: SignedIn<Text>, id: Str) -> List<Round> {
  @stored_rounds(caller.id, id)
}

// Plans the next round from the stored roster and rounds, and saves it.
pub fn State.add_round(edit self, tx: Tx, id: Str) -> Round {
  claim if succeeds {
    (old self).auditions.row((tx.user_id, id)) is some(audition)
      and result == planner.next_round(audition, (old self).stored_rounds(tx.user_id, id))
  }

  claim if succeeds {
    @rounds.row((tx.user_id, id, (old @rounds).count_in(:under((tx.user_id, id))) + 1)) == result
  }

  round = planner.next_round(@audition_to_change(tx, id), @stored_rounds(tx.user_id, id))
  @rounds.insert((tx.user_id, id, @rounds.count_under((tx.user_id, id)) + 1), round)
  round
}

fn State.stored_rounds(self, organizer: Str, id: Str) -> List<Round> {
  @rounds.all().under((organizer, id)).values()
}

// Returns none until the audition is published.
pub fn State.placement(self, caller: SignedIn<Text>, id: Str) -> Placement? {
  @placements.get((caller.id, id))
}

// Places everyone by the stored rounds, unless that has been done already.
pub fn State.publish(edit self, tx: Tx, id: Str) -> Placement {
  claim if succeeds { @placements.row((tx.user_id, id)) == result }
  claim if succeeds and (old @placements).row((tx.user_id, id)) is none {
    (old self).auditions.row((tx.user_id, id)) is some(audition)
      and result == placement.place(audition, (old self).stored_rounds(tx.user_id, id))
  }

  if @placements.get((tx.user_id, id)) is some(published) { return published }

  placed = placement.place(@audition_to_change(tx, id), @stored_rounds(tx.user_id, id))
  @placements.insert((tx.user_id, id), placed)
  placed
}

// What `publish` would return now.
pub fn State.draft(self, caller: SignedIn<Text>, id: Str) -> Placement {
  claim if succeeds {
    if @placements.row((caller.id, id)) is some(published) {
      result == published
    } else {
      @auditions.row((caller.id, id)) is some(audition)
        and result == placement.place(audition, @stored_rounds(caller.id, id))
    }
  }

  @placement(caller, id) else placement.place(@audition(caller, id), @rounds_of(caller, id))
}

// ## Passes

// Gives someone a pass with this token's hash. Their earlier token stops working.
pub fn State.issue_pass(edit self, tx: Tx, id: Str, holder: Holder, hash: [u8; 32]) {
  audition = error.found(@auditions.get((tx.user_id, id)))
  (exists, pass_id) = match holder {
    :dancer(number) => (number <= audition.dancers.size, "dancer:{id}:{number}")
    :teacher(number) => (number <= audition.teachers.size, "teacher:{id}:{number}")
  }

  if not exists { fail error.not_found() }
  @passes.put(pass_id, Pass { organizer: tx.user_id, audition: id, holder, hash: codec.hex(hash) })
}

pub fn State.pass_id_for(self, hash: Str) -> Text? {
  (id, _) = try @passes.find(it => it.hash, hash)
  id
}

// The pass that someone signed in with, and its audition.
fn State.pass(self, pass_id: Str) -> (Pass, Audition) {
  pass = @passes.get(pass_id) else fail error.new(401, code: "pass_revoked")
  audition = @auditions.get((pass.organizer, pass.audition))
    else panic("passes are removed with their audition")
  (pass, audition)
}

// The number of the song that's on, or 0 before the first.
fn State.latest_round(self, pass: Pass) -> Int {
  @rounds.count_under((pass.organizer, pass.audition))
}

// ## Dancers

// `role` is the one that the dancer takes, and not the partner.
pub data Dance { role: Role, partner: Person }

pub data Place { role: Role, level: Text }

// All that a dancer may see. It doesn't say why they have no partner, since that would tell them
// whether they're near a boundary.
pub data DancerView { me: Person, round: Int, next: Dance? = none, placement: List<Place>? = none }
pub DancerView is Json { writes_null = true }

pub fn State.dancer_view(self, caller: SignedIn<Text>) -> DancerView {
  (pass, audition) = @pass(caller.id)
  :dancer(me) = pass.holder else fail error.forbidden(code: "dancers_only")
  var view = DancerView { me: audition.dancer(me), round: @latest_round(pass) }
  if @placements.get((pass.organizer, pass.audition)) is some(placed) {
    view.placement = places_of(me, placed, audition)
  } else if @rounds.get((pass.organizer, pass.audition, view.round)) is some(round) {
    view.next = dance_of(me, round, audition)
  }

  view
}

fn dance_of(dancer: DancerNumber, round: Round, audition: Audition) -> Dance? {
  claim (result is none) == (not round.couples.any(couple => couple.has(dancer)))
  claim if result is some(Dance { role, partner }) {
    every couple in round.couples {
      not couple.has(dancer)
        or (couple.dancer(role) == dancer and couple.dancer(role.other()) == partner.number)
    }
  }

  couple = try round.couples.first_where(couple => couple.has(dancer))
  role: Role = if couple.leader == dancer { :leader } else { :follower }
  Dance { role, partner: audition.dancer(couple.dancer(role.other())) }
}

fn places_of(dancer: DancerNumber, placed: Placement, audition: Audition) -> List<Place> {
  claim result.map(place => place.role)
    == Role.all.filter(role => placed.level_of(Entry { dancer, role }) is not none)
  claim every place in result {
    placed.level_of(Entry { dancer, role: place.role }) is some(at)
      and place.level == audition.setup.levels[at].name
  }

  Role.all.filter_map(role => {
    at = try placed.level_of(Entry { dancer, role })
    Place { role, level: audition.setup.levels[at].name }
  })
}

// ## Teachers

pub data Assignment { leader: Person, follower: Person, scores: Scores? }
pub Assignment is Json { writes_null = true }

// All that a teacher may see. It has no estimates and nobody else's scores, which would sway
// theirs.
pub data TeacherView is Json { me: Person, round: Int, couples: List<Assignment> }

// With no `round`, it shows the latest.
pub fn State.teacher_view(self, caller: SignedIn<Text>, round: RoundNumber?) -> TeacherView {
  (pass, audition) = @pass(caller.id)
  :teacher(me) = pass.holder else fail error.forbidden(code: "teachers_only")
  var view = TeacherView {
    me: audition.teacher(me),
    round: round else @latest_round(pass),
    couples: [],
  }

  if view.round == 0 { return view }

  shown = error.found(@rounds.get((pass.organizer, pass.audition, view.round)))
  view.couples = shown.watches.filter(watch => watch.teacher == me).map(watch => Assignment {
    leader: audition.dancer(watch.couple.leader),
    follower: audition.dancer(watch.couple.follower),
    scores: watch.scores,
  })

  view
}

pub fn State.rate(edit self, tx: Tx, number: RoundNumber, leader: DancerNumber, scores: Scores) {
  (pass, _) = @pass(tx.user_id)
  :teacher(me) = pass.holder else fail error.forbidden(code: "teachers_only")
  @check_not_published(pass.organizer, pass.audition)
  key = (pass.organizer, pass.audition, number)
  var round = error.found(@rounds.get(key))
  if not round.rate(me, leader, scores) {
    fail error.new(404, "You weren't told to watch that couple.", code: "not_watching")
  }

  @rounds.put(key, round)
}
