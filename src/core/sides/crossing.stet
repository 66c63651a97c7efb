// Step 3: who dances their other role in their turn off, and so doesn't sit out.
part of sides

// `due` has those who are due a turn off in `role`, in order. They've been taken off its side.
// Any who also have the other role move there, to partner someone who would sit out too. If they're
// being assessed in it, they may replace a helper instead. Returns those who still have a turn off
// in `role`, in order.
pub fn Sides.cross_over(
  edit self,
  due: [DancerNumber],
  role: Role,
  so_far: Standings,
  setup: Setup,
) -> List<DancerNumber> {
  proved require every dancer: DancerNumber { due.count_of(dancer) + @times_called(dancer) <= 1 }
  claim @gained_only(due, old self, role, so_far)
  claim result.size <= due.size
  claim every dancer: DancerNumber {
    result.has(dancer) == (due.has(dancer) and not @side(role).assessed.has(dancer))
  }

  // Nobody gets a place ahead of someone who is later in line and still sits out.
  claim every sitter in due {
    @times_called(sitter) > 0
      or every dancer in @side(role).assessed { place_in(due, sitter) < place_in(due, dancer) }
  }

  // Each crossing makes a place, except that the last may replace a helper, and leave nobody out.
  claim @has_grown_evenly(old self)
    or ((every dancer in due { @times_called(dancer) > 0 })
      and @side(role.other()).assessed.size <= @place_count(role.other(), so_far, setup))

  // Someone who isn't being assessed in the other role only crosses to make a place, and only once
  // everyone who is has a partner.
  claim @side(role.other()).took_only_assessed(due, role.other(), so_far)
    or (@has_grown_evenly(old self) and @calls_all_assessed(due, role.other(), so_far))

  // Anyone who could have crossed over, and hasn't, had nobody to partner.
  claim @missed_no_crossing(due, role, so_far)

  // If they're being assessed in the other role, they had no helper to replace either.
  claim if every dancer: DancerNumber {
    due.count_of(dancer) + (old self).times_called(dancer) == Int(so_far.is_assessing(dancer))
  } {
    every sitter in due {
      @times_called(sitter) > 0
        or so_far.urgency(Entry { dancer: sitter, role: role.other() }) == 0
        or @side(role.other()).helpers.is_empty()
        or @is_full(role.other(), so_far, setup)
    }
  }

  other = role.other()
  var waiting = copy due
  while next_to_cross(waiting, other, so_far) is some(at) {
    invariant @gained_only(due, old self, role, so_far)
    invariant every dancer: DancerNumber {
      waiting.count_of(dancer) + @times_called(dancer)
        == due.count_of(dancer) + (old self).times_called(dancer)
    }

    invariant every j in 0..waiting.size {
      every i in 0..j { place_in(due, waiting[i]) < place_in(due, waiting[j]) }
    }

    invariant every sitter in waiting {
      every dancer in @side(role).assessed { place_in(due, sitter) < place_in(due, dancer) }
    }

    invariant @has_grown_evenly(old self)
      or (waiting.is_empty() and @side(other).assessed.size <= @place_count(other, so_far, setup))

    invariant @side(other).took_only_assessed(due, other, so_far)
      or (@has_grown_evenly(old self)
        and every dancer in waiting { so_far.urgency(Entry { dancer, role: other }) == 0 })

    var after = self
    after.side(other).assessed.push(waiting[at])

    // These steps keep the proof of the first invariant short.
    proof {
      prove waiting.count_of(waiting[at]) > 0
      prove after.gained_only(due, old self, role, so_far)
    }

    // If nobody else is waiting, there has to be a helper to replace, whose place isn't the kept
    // one.
    if waiting.size == 1 {
      has_room = after.side(other).assessed.size <= after.places(other, so_far, setup)
      proof if every dancer: DancerNumber {
        due.count_of(dancer) + (old self).times_called(dancer) == Int(so_far.is_assessing(dancer))
      } {
        kept_place_is_needed(after, other, waiting[at], so_far, setup)
      }

      if @side(other).helpers.is_empty() or not has_room { break }
    }

    self = after
    _ = waiting.remove(at)

    // The last in line gets the place that this makes.
    if waiting.pop() is some(last) { @side(role).assessed.insert(0, last) }
  }

  due.filter(dancer => not @side(role).assessed.has(dancer))
}

// The position in `waiting` of the next who may cross over to `role`. Those who are being assessed
// in it come first. The others only cross while there's someone left for them to partner.
fn next_to_cross(waiting: [DancerNumber], role: Role, so_far: Standings) -> Size? {
  assessed = waiting.find_where(dancer => so_far.urgency(Entry { dancer, role }) > 0)
  if assessed is not none or waiting.size < 2 { return assessed }
  waiting.find_where(dancer => so_far.entries.has(Entry { dancer, role }))
}
