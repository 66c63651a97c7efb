# Notes

## Open questions about the spec

- **Does a teacher rate the couple or each dancer?** Here each dancer gets a score from 1 to 10,
  and the estimate takes the partner's help or hindrance out of it.
- **What are "workable numbers"?** Here the organizer gives each level a share of the dancers, and
  the fewest and most that it takes in each role. Both roles are split by the same shares, so each
  class has about the camp's own mix of leaders and followers. Nothing limits the gap between them.
- **Can someone who is placed in both roles attend both classes?** The service has no timetable, so
  they take a place in each.
- **May the organizer overrule a placement?** Not here. Published classes are final.

## Rules that must always hold

1. Nobody is placed until they've been seen with the required number of different partners and
   teachers.
2. No dancer has two partners in one round, even if they audition in both roles.
3. Sitting out rotates: nobody who is still being assessed sits out while someone in that role
   dances whose turn it was to sit.
4. Someone who auditions in both roles gets two independent results.
5. Every dancer gets one class for each of their roles, and no class has too few or too many in
   either role.
6. A dancer sees only their own next partner and final placement, and never a score.
7. A score is changed only by the teacher who was told to watch that couple, and nothing changes
   once the classes are published.
