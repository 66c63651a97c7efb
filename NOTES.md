# Notes

## Open questions about the spec

None.

## Rules that must always hold

A dancer is *being assessed* in a role while they're `needs_seeing` or `near_boundary` in it. A
*helper* isn't being assessed in any role, and dances only to partner someone who is. A dancer has a
*turn off* when a role has no place for them. They then sit out, or *cross over* to their other role.

1. Nobody is placed, even by a decision, until they've been seen with the required number of different
   partners and teachers.
2. No dancer has two partners in one round, and everyone dances a role that they're registered for
   when it starts.
3. Sitting out rotates: nobody sits out while someone in that role dances whose turn it was to sit.
   Nobody sits out while a helper dances a role in which they're being assessed, apart from the one
   kept place. No two sit out a song that they could dance together. A helper who isn't called doesn't
   count as sitting out.
4. Someone who auditions in both roles gets two independent results, which are those that two
   different people would get. A decision never reaches their other role.
5. Every dancer gets one class for each of their roles, and no class has too few or too many in
   either role.
6. A decided dancer is published in exactly that level. The others follow the estimated abilities,
   and none of them moves for a decision unless a limit forces it.
7. An evening ends, with everyone seen enough in each of their roles where that's possible. It never
   stalls while a dancer who isn't seen enough could be, so long as teachers score what they watch.
8. No round gives a couple to a teacher who has stopped watching, or who has either dancer listed as
   their student when it starts, even a helper.
9. A round starts with no scores, and is removed only with its audition. It changes only when a
   teacher scores a couple that they were told to watch. So a withdrawal, a decision, a new setup or a
   list of students applies from the next round, and a list changes no score and no estimate.
10. Published classes are final, and so are their audition's setup, roster, decisions and scores.
11. If the scores fall into groups of teachers that nothing links, the standings and the draft say so.
    That warning changes no estimate, status, round or class.
12. A dancer is shown only their own next partner and final placement, and not why they have no
    partner. A teacher is shown only their own couples and scores. Only the organizer is shown the
    estimates, the warning, the lists of students and the decisions, and the published classes don't
    say who was decided, or why.

## Other rules

### Being seen
- A dance counts toward the required partners and teachers only once a teacher has rated it. It still
  counts if that partner or teacher leaves.
- A dancer who can't be seen enough by those who are here isn't assessed, and holds up publishing,
  until the organizer adds people, shortens a list of students, lowers the requirement or withdraws
  them. That counts only the couples that a teacher may watch, and not how many rounds are left.
- A boundary is halfway between the strongest of one starting class and the weakest of the next. A
  dancer is near it if it's within their `uncertainty`. A settled dancer is called again if it moves
  near them.
- Someone near a boundary is `settled` if they have no possible partner, or if teachers are watching
  but all of them would step aside whoever the partner was.

### Roles and partners
- A partner is *no use* to a dancer who lacks partners and has *used them up*, by being rated with
  them. Nor is one whom the lists *rule out*, because every teacher who is watching would step aside.
  If the dancer only lacks teachers, that counts just the teachers who haven't rated them.
- Roles are settled before partners. Someone in both takes the one in which it's more urgent to see
  them, or else the one that's short of dancers. That goes for a helper too, even if they'd be a new
  partner in the other role, or have danced less.
- They may then be *switched* for someone who would otherwise have no useful partner, and whom it's
  at least as urgent to see. The least urgent is switched, and of those the one who is next to sit
  out. Which role is short isn't judged again, so a helper may be left idle while someone sits out.
- A useful partner who is being assessed in the role is switched to it before a helper is relied on,
  if the dancer has used one up, or if the lists rule out a partner for anyone who is being assessed.
- Couples who are no use to each other are avoided first, starting with those who haven't been seen
  enough, and then repeated couples. A helper is called to avoid either. This counts only dancers who
  are being assessed in the role that they dance. Such couples still dance if the turns leave nobody
  better, so now and then nobody watches a song.
- A teacher who steps aside is given other couples, as far as there are any that they may watch.

### Turns off, helpers and crossing over
- The next turn off in a role goes to whoever has gone longest without one. Someone who has never had
  one goes first, by number, so a latecomer may sit out their first song. Sitting out is a turn off in
  both roles. Crossing over is one only in the role that was missed, and isn't listed as sitting out.
- The helper who has danced least is preferred. One place in a role is *kept* for a helper if a dancer
  who is being assessed opposite it has a use for one, and none for anyone who is being assessed in
  it, whichever role those take in this round.
- Someone in both roles crosses over to partner a dancer who would otherwise sit out, and the last in
  line gets the place that this makes. Those who are being assessed in the other role cross first, and
  may also replace a helper. The rest take nobody's place, and aren't helpers themselves. Among each,
  the first in line goes first.

### Estimates and classes
- A teacher's strictness and a partner's help are worked out from everyone's scores. So a dancer's
  scores in one role can move their other estimate, as they move anyone else's.
- Dancers with the same partners, teachers and scores tie exactly, whatever the order of their songs.
  That record includes their partners' scores in those songs, and how many teachers watched each. In a
  tie, whoever registered first counts as the stronger.
- The *starting classes* are those that the estimates alone give. Each role is split separately, by
  the levels' shares and within their limits. A place that two levels have an equal claim to goes to
  the lower.
- Once the classes are published, the standings show those levels. If an earlier version published a
  tie the other way round, it stays so, and the draft doesn't list it as a move.
- A role doesn't fit if its number of dancers, or its decisions, can't meet the levels' limits. It
  then has no boundaries, and nobody in it has a level, even if they're `decided`.

### Decisions
- Each decided dancer is moved from their starting class to their level. If that breaks a limit, the
  undecided move, keeping their order of ability. They take the fewest steps, where a step is one
  dancer moving one level. Of equal ways, the class sizes differ least from the starting ones, added
  over the classes, and then dancers go lower. The order of the decisions doesn't matter.
- A decided dancer isn't assessed in that role, and is paired as someone settled is. Later scores
  never undo a decision. Leaving a role ends its decision, even if they come back.
- If the requirements rise past what a decided dancer has been seen, the decision waits and holds their
  place. Meanwhile they have no level, take the status of anyone not seen enough, and hold up
  publishing.
- In a new setup, a decision follows its level's exact name, even while it waits.
- A decision that's sent again is judged again, so it's refused while it waits or its role doesn't
  fit, and the earlier one stands. Taking one back is never refused for either of those.

### Refusals and tokens
- When nobody is being assessed, a round is refused for the first of these that applies, even after
  200 rounds: `too_few_partners`, `too_few_teachers`, `does_not_fit` and `all_settled`.
- If clearing the lists would let someone be seen enough in a role, a round's `too_few_teachers` blames
  the lists, and names the lowest-numbered such dancer and that role. That's so even if their other
  role would still be held up.
- When a role doesn't fit, the draft, publishing and the next round blame its decisions if it would fit
  with none, and otherwise its number of dancers. A refused decision is itself blamed in either case.
- Tokens can still be replaced after publishing. Deleting an audition ends them all. So does deleting
  the organizer's account, though they may work for a moment longer.
