// Step 2: how many places a role has. Those who don't get one are due a turn off, and rotation.stet
// says who they are.
part of sides

// How many of the assessed dancers in `role` can have a partner. They come before helpers, but one
// place is kept back if someone who is being assessed needs a partner other than all of them.
// That includes any who are taking their other role, and can be met in a later round.
pub fn Sides.places(self, role: Role, so_far: Standings, setup: Setup) -> Size {
  claim result == @place_count(role, so_far, setup)

  (own, other) = (@side(role), @side(role.other()))
  partners =
    own.assessed + other.assessed.filter(dancer => so_far.urgency(Entry { dancer, role }) > 0)
  is_helper_needed = other.assessed.any(dancer => {
    standing = so_far.entries[Entry { dancer, role: role.other() }]
    standing.status.urgency > 0
      and partners.all(partner => partner == dancer or standing.has_no_use_for(partner, setup))
      and own.helpers.any(partner => not standing.has_no_use_for(partner, setup))
  })

  other.size() - Int(is_helper_needed)
}
