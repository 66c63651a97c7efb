# Notes

## Open questions about the spec

None.

## Rules that must always hold

1. Nobody is placed until they've been seen with the required number of different partners and
   teachers.
2. No dancer has two partners in one round, even if they audition in both roles.
3. Sitting out rotates: nobody who is still being assessed sits out while someone in that role
   dances whose turn it was to sit.
4. Someone who auditions in both roles gets two independent results, which are those that two
   different people would get, and takes a place in each of the two classes.
5. Every dancer gets one class for each of their roles, and no class has too few or too many in
   either role.
6. A dancer sees only their own next partner and final placement, and never a score.
7. A score is changed only by the teacher who was told to watch that couple, and nothing changes
   once the classes are published. They're final: the organizer can decide a level only before
   then. A round starts with no scores, and is removed only with its audition.
8. Nobody sits out while a helper dances a role in which they're still being assessed, apart from the
   one kept place.
9. An evening ends, with everyone seen enough in each of their roles where that's possible. It never
   stalls while a dancer who isn't seen enough could be, so long as teachers score what they watch.
10. Apart from decided dancers, the classes follow the estimated abilities.
11. Everyone in a round dances a role that they're registered for when it starts.
12. No two dancers sit out a song that they could dance together. A helper who isn't called doesn't
    count as sitting out.
13. A decided dancer is published in exactly that level, and nobody else moves unless a limit forces
    it. Rules 1 and 5 hold for them too.
14. A decision never reaches the dancer's other role.
15. Dancers, teachers and the published lists are never shown a reason, or who was decided.
16. No round tells a teacher to watch a dancer who is listed as their student when it starts, in
    either role, even as a helper.
17. Changing a list of students changes no score, no estimate and no round that has started.
18. Only the organizer is shown the lists of students.
19. If the scores fall into groups of teachers that nothing links, the standings and the draft say
    so. It's only a warning, which changes no estimate, status, round or class, and only the organizer
    sees it.
20. A teacher who has stopped watching gets no couples until the organizer says that they're
    watching.

## Other rules

- Each dancer in a couple gets their own score, from 1 to 10, and the estimate takes the partner's
  help or hindrance out of it.
- A teacher's strictness and a partner's help are worked out from everyone's scores. So a dancer's
  scores in one role can move their other estimate, as they move anyone else's.
- Class sizes are decided by each level's share of the dancers, and the fewest and most that it takes
  in each role. Both roles are split by the same shares, and nothing limits the gap between them.
- A dance counts toward the required partners and teachers only once a teacher has rated it. It still
  counts if that partner or teacher leaves.
- The next to sit out is whoever has gone longest without a turn off. Someone who has never had one
  goes first, by number, so a latecomer may sit out their first song.
- A dancer who isn't being assessed in any role may be called as a helper, and the one who has danced
  least is preferred. A helper takes nobody's place, unless someone who lacks partners has already
  been rated with everyone who is being assessed in that role, whichever role they take in this
  round. Then one place is kept for a helper. It's also kept for anyone who is being assessed, if
  each of those dancers is no use to them, for that reason or because of the lists of students.
- A teacher who steps aside is given other couples, as far as there are any that they may watch.
- A partner is no use to a dancer if every teacher who is watching would step aside. If the dancer
  only lacks teachers, that counts just the teachers who haven't rated them. Such couples are avoided
  before repeats are, and first for those who haven't been seen enough. They still dance if the
  turns leave nobody better, so now and then nobody watches a song.
- Someone in both roles dances the one in which it's more urgent to see them, or else the one that's
  short of dancers. They may be switched for someone who would otherwise have no useful partner, and
  whom it's at least as urgent to see. The least urgent is switched, and of those the one who is
  next to sit out.
- For a dancer who lacks partners and has used one up, a useful partner who is being assessed in the
  role is switched to it before a helper is relied on. The same goes for every dancer while the lists
  rule out a partner for anyone who is being assessed.
- When it's their turn to sit out in one role, they cross over to the other to partner someone who
  would otherwise sit out. If they're being assessed in it, they also cross to replace a helper.
  If they aren't, they never take a helper's place, or an assessed dancer's.
- Those who are being assessed in the other role cross first, and then the others. Among each, the
  first in line goes first. The last in line gets each place that this makes.
- Someone who crosses over isn't listed as sitting out. That song is their turn off in the role that
  they missed, and only in that one. Its scores count like any others. A song that they sit out is a
  turn off in both.
- Someone who is switched, or crosses, to a role in which they're settled isn't a helper while
  they're being assessed in their other role.
- A couple isn't repeated if the same dancers, or a helper, can be paired so that everyone who lacks
  partners does as well. That counts only those who are being assessed in the role that they dance.
- Roles are settled before partners. So a helper in both roles is only considered for the one that's
  short of dancers, even if they'd be a new partner in the other, or have danced less.
  Which role is short is judged before anyone is switched, so after a switch they may be left idle
  while someone sits out.
- A dancer who can't be seen enough by those who are here isn't assessed, and holds up publishing,
  until the organizer adds people, shortens a list of students, lowers the requirement or withdraws
  them. That counts only the couples that a teacher may watch. If there are enough partners, but the
  lists rule out too many of them, the status is `too_few_teachers`.
- If clearing the lists would let someone be seen enough in a role, a round's `too_few_teachers` blames
  the lists, and names the lowest-numbered such dancer and that role. That's so even if their other
  role would still be held up. Like a status, it doesn't look at how many rounds are left.
- A boundary is halfway between the strongest of one class and the weakest of the next. A dancer is
  near it if it's within their `uncertainty`. A settled dancer is called again if it moves near them.
  Boundaries come from the starting classes, which are those that the estimates alone give.
- Someone near a boundary is `settled` if teachers are watching, but all of them would step aside
  whoever the partner was.
- While a role doesn't fit the levels' limits it has no boundaries, and nobody in it has a level, even
  if they're `decided`. It also doesn't fit if later limits or withdrawals leave no way to honor its
  decisions. The draft, publishing and the next round blame those decisions if it would fit with none,
  and otherwise its number of dancers.
- A place that two levels have an equal claim to goes to the lower level. Of two dancers with exactly
  the same estimate, the one who registered first counts as the stronger, in the standings, the draft
  and the classes.
- Dancers with the same partners, teachers and scores get exactly the same estimate, whatever the
  order of their songs. Their partners' scores in those songs, and how many teachers watched each, are
  part of that record. Other dancers don't tie just because their abilities are shown alike.
- Once the classes are published, the standings show those levels. If an earlier version published a
  tie the other way round, it stays so, and the draft doesn't list it as a move.
- Each decided dancer is moved from their starting class to their level. If that breaks a limit, the
  undecided move, keeping their order of ability. They take the fewest steps, where a step is one
  dancer moving one level. Of equal ways, the class sizes differ least from the starting ones, added
  over the classes, and then dancers go lower. The order of the decisions doesn't matter.
- A decided dancer isn't assessed in that role, and is paired as someone settled is. Later scores
  never undo a decision.
- If the requirements rise past what a decided dancer has been seen, the decision waits and holds their
  place. Meanwhile they have no level, take the status of anyone not seen enough, and hold up
  publishing.
- Leaving a role ends its decision, even if they come back. In a new setup, decisions follow their
  level's exact name, and a setup that lacks one is refused, even if that decision is waiting.
- A decision that's sent again is judged again, so it's refused while it waits or its role doesn't
  fit, and the earlier one stands. Taking one back is never refused for either of those.
- A round doesn't change once it has started. A withdrawal, a decision, a new setup or a list of
  students applies from the next. A teacher may still score the couples that they were told to watch,
  and their earlier scores for a student count as they did.
- A dancer isn't told why they have no partner, since that would show whether they're near a boundary.
- Being called back may hint at how a dancer is doing. Nobody is called as a decoy.
- A teacher sees no estimates, and nobody else's scores. They aren't shown even their own list of
  students, though whom they're told to watch may hint at it.
- Anyone who can reach the service may become an organizer.
- The organizer is trusted with the teachers' tokens, and so could score in a teacher's name.
- Tokens can still be replaced after publishing. Deleting an audition or an organizer's account ends
  them all.
