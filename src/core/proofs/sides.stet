// The terms in which each step's claims are stated, and the lemmas that prove them. None of this
// runs, and where it mirrors the code, that's to check it.
part of sides

// ## Choosing roles

pub spec fn Side.has(self, dancer: DancerNumber) -> Bool {
  @assessed.has(dancer) or @helpers.has(dancer)
}

// Whether everyone on a side is registered in its role.
pub spec fn Sides.are_registered(self, audition: Audition) -> Bool {
  every role: Role {
    every dancer: DancerNumber {
      not @side(role).has(dancer) or audition.has(Entry { dancer, role })
    }
  }
}

// How many times a dancer is among those who are being assessed.
pub spec fn Sides.times_called(self, dancer: DancerNumber) -> Int {
  @leaders.assessed.count_of(dancer) + @followers.assessed.count_of(dancer)
}

// Whether everyone who is being assessed takes one role, and none of them is a helper.
pub spec fn Sides.call_everyone(self, so_far: Standings) -> Bool {
  every dancer: DancerNumber {
    is_helper = @leaders.helpers.has(dancer) or @followers.helpers.has(dancer)
    if so_far.is_assessing(dancer) {
      @times_called(dancer) == 1 and not is_helper
    } else {
      @times_called(dancer) == 0
    }
  }
}

// Whether everyone who is registered, and isn't being assessed, is a helper.
pub spec fn Sides.have_every_helper(self, audition: Audition, so_far: Standings) -> Bool {
  every entry: Entry {
    not audition.has(entry)
      or so_far.is_assessing(entry.dancer)
      or @leaders.helpers.has(entry.dancer)
      or @followers.helpers.has(entry.dancer)
  }
}

spec fn has_no_preference(dancer: DancerNumber, audition: Audition, so_far: Standings) -> Bool {
  (leader, follower) = (Entry { dancer, role: :leader }, Entry { dancer, role: :follower })
  audition.has(leader)
    and audition.has(follower)
    and so_far.urgency(leader) == so_far.urgency(follower)
}

spec fn count_in(role: Role, roles: Map<DancerNumber, Role>) -> Int {
  roles.values().count(each => each == role)
}

proof fn each_is_listed_once(roles: Map<DancerNumber, Role>) {
  claim every dancer: DancerNumber { roles.keys().count_of(dancer) == Int(roles.has(dancer)) }
}

// ## Counting places

// What `places` returns, in a form that can't panic, for other claims to use.
pub spec fn Sides.place_count(self, role: Role, so_far: Standings, setup: Setup) -> Int {
  @side(role.other()).size() - Int(@keeps_place(role, so_far, setup))
}

pub spec fn Sides.keeps_place(self, role: Role, so_far: Standings, setup: Setup) -> Bool {
  opaque

  claim if result { not @side(role).helpers.is_empty() }

  any dancer in @side(role.other()).assessed {
    so_far.entries.get(Entry { dancer, role: role.other() }) is some(standing)
      and standing.status.urgency > 0
      and (every partner in @side(role).assessed {
        partner == dancer or standing.has_no_use_for(partner, setup)
      })
      and (every partner in @side(role.other()).assessed {
        partner == dancer
          or so_far.urgency(Entry { dancer: partner, role }) <= 0
          or standing.has_no_use_for(partner, setup)
      })
      and any helper in @side(role).helpers { not standing.has_no_use_for(helper, setup) }
  }
}

// Whether the assessed dancers in `role` take all of the other side, apart from a kept place.
pub spec fn Sides.is_full(self, role: Role, so_far: Standings, setup: Setup) -> Bool {
  is_place_kept = any dancer in @side(role.other()).assessed {
    so_far.needs_helper(Entry { dancer, role: role.other() }, setup)
  }

  @side(role.other()).size() <= @side(role).assessed.size + Int(is_place_kept)
}

pub proof fn kept_place_is_needed(
  called: Sides,
  role: Role,
  sitter: DancerNumber,
  so_far: Standings,
  setup: Setup,
) {
  require every dancer: DancerNumber {
    called.times_called(dancer) == Int(so_far.is_assessing(dancer))
  }

  require called.side(role).assessed.has(sitter)
  claim if called.keeps_place(role, so_far, setup) {
    any dancer in called.side(role.other()).assessed {
      so_far.needs_helper(Entry { dancer, role: role.other() }, setup)
    }
  }

  // Everyone who is being assessed in `role` is on one of the sides that `keeps_place` looks at.
  prove every partner: DancerNumber {
    so_far.urgency(Entry { dancer: partner, role }) == 0
      or called.side(role).assessed.has(partner)
      or called.side(role.other()).assessed.has(partner)
  }

  // The sitter is someone else whom they have no use for, which shows why they need the place.
  prove not called.side(role.other()).assessed.has(sitter)

  unfold called.keeps_place(role, so_far, setup)
}

// ## Crossing over

// Whether those in `due` who have crossed to this side are all being assessed in its `role`.
pub spec fn Side.took_only_assessed(
  self,
  due: [DancerNumber],
  role: Role,
  so_far: Standings,
) -> Bool {
  every dancer in due {
    not @assessed.has(dancer) or so_far.urgency(Entry { dancer, role }) > 0
  }
}

// Whether those in `due` who are being assessed in `role` are each on a side.
pub spec fn Sides.calls_all_assessed(
  self,
  due: [DancerNumber],
  role: Role,
  so_far: Standings,
) -> Bool {
  every dancer in due {
    @times_called(dancer) > 0 or so_far.urgency(Entry { dancer, role }) == 0
  }
}

// Whether anyone in `due` who sits out, and could have crossed over from `role`, sits out alone.
pub spec fn Sides.missed_no_crossing(
  self,
  due: [DancerNumber],
  role: Role,
  so_far: Standings,
) -> Bool {
  every sitter in due {
    @times_called(sitter) > 0
      or not so_far.entries.has(Entry { dancer: sitter, role: role.other() })
      or every dancer in due { dancer == sitter or @times_called(dancer) > 0 }
  }
}

// Whether the sides only differ from `before` by some of those in `due`, who have each joined one.
// It's the other role's only if they audition in that.
pub spec fn Sides.gained_only(
  self,
  due: [DancerNumber],
  before: Sides,
  role: Role,
  so_far: Standings,
) -> Bool {
  other = role.other()
  @leaders.helpers == before.leaders.helpers
    and @followers.helpers == before.followers.helpers
    and every dancer: DancerNumber {
      before.side(role).assessed.count_of(dancer) <= @side(role).assessed.count_of(dancer)
        and before.side(other).assessed.count_of(dancer) <= @side(other).assessed.count_of(dancer)
        and @times_called(dancer) <= before.times_called(dancer) + due.count_of(dancer)
        and (before.side(other).assessed.count_of(dancer) == @side(other).assessed.count_of(dancer)
          or so_far.entries.has(Entry { dancer, role: other }))
    }
}

pub spec fn Sides.has_grown_evenly(self, before: Sides) -> Bool {
  @leaders.size() - before.leaders.size() == @followers.size() - before.followers.size()
}

// Those who aren't in the line come after all who are.
pub spec fn place_in(line: [DancerNumber], dancer: DancerNumber) -> Int {
  line.find(dancer) else line.size
}
