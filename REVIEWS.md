# Reviews

## 2027-01-09, after the lists of students

Two bugs, both against rule 9 in NOTES.md: an evening that could end runs to the limit of 200 rounds,
and then can't be published. Both are rare, and were seen on the built server. In both, every watched
couple is scored 5 and 5 before the next round starts, and settings that aren't given are the defaults.

### Bug 1: one listed student keeps a new camp from ever being seen enough

**Input**
1. Create `{"name":"C","levels":[{"name":"Open"}],"required_partners":4,"couples_per_teacher":1}`.
2. Register six dancers. Dancer 5 follows, and the others have `["leader","follower"]`.
3. Register two teachers, the second with `"students":[4]`.
4. Start and score rounds until one is refused.

**The right answer.** Dancer 4 is `too_few_teachers`, the other five are seen enough, and the next round
is refused with `too_few_teachers`. Each of the five has at least four possible partners, and teacher 1
may watch any couple. Rule 9 says that everyone is seen enough where that's possible, and NOTES.md's
open question says that where lists bring this state about, someone is switched. With no list, this
camp ends in 13 rounds. With the list and `couples_per_teacher` 4, it ends rightly in 10.

**What it did.** Nobody gains a partner or a teacher after round 9. In each of rounds 10 to 200, dancers
1 and 6 lead 2 and 3, all four stay `needs_seeing`, and dancer 4 is never called. Round 201 is 409
`too_many_rounds`. Clearing the list or withdrawing dancer 4 is then too late: publishing is 409
`not_seen_enough`, for dancer 1 as a leader.

### Bug 2: with no lists, ordinary requests reach the state in NOTES.md's open question

**Input**
1. Create `{"name":"C","levels":[{"name":"Lower"},{"name":"Upper"}],"max_songs":12}`.
2. Register followers 1 and 2, dancers 3 to 6 with `["leader","follower"]`, and two teachers.
3. Play 11 rounds, after which nobody is `needs_seeing`.
4. Decide dancer 3 into Upper in both roles. Withdraw 4, 5 and 6, give 1 and 2 both roles, and
   register followers 7 and 8.
5. Start and score rounds until one is refused.

**The right answer.** `all_settled`, by rule 9. Dancers 1 and 2 can each lead the other or 3, and 7 and 8
can follow 3. With `max_songs` 8, the same requests end so after round 20.

**What it did.** Dancers 1 and 2 lead 7 and 8 in each of rounds 12 to 200, and all four stay
`needs_seeing` with two partners. Round 201 is 409 `too_many_rounds`, and publishing is refused.
NOTES.md names this state and asks whether it may be mended. That's still for the owner to answer.

### For the owner to decide

README.md or NOTES.md allows each of these. I tried them, and they could hurt a user.
- **Giving a teacher a list puts them back to work.** After `"is_watching":false`, a change with just
  `name` and `students` makes it true again, and the next round gives couples to someone who has gone
  home. A field that's left out is kept if it's `students`, but reset if it's `is_watching`.
- **A list that comes late leaves the teacher's scores in place.** After being listed, a teacher
  changed their student's score from 5 to 10. They were one of the two required teachers, and the
  classes were published. The ticket asks for this, but nothing warns the organizer.
- **The refusal can point the wrong way.** When a list leaves a dancer too few teachers, the next round
  is refused with "Too few teachers are watching.", even if all are. It names neither the list nor the
  dancer. With three teachers who each knew about 15% of a camp of 100, 8 of the 106 results were held up.
- **The limit of 200 rounds comes with no warning.** With 3 leaders, 200 followers and 8 teachers, the
  rounds ran out and the classes couldn't be made.
- **Nothing limits the gap between the roles.** 6 leaders and 30 followers were published as three
  classes of 2 and 10.
- **The organizer can rewrite a score unseen,** by replacing a teacher's token. The round shows the new
  score under that teacher's name. Anyone who can reach the service can become an organizer, though
  only of their own auditions.

### Tried, with no other bug found

- About 3 million small camps through the planner, with lists, forgotten scores, decisions and changes
  of role. None panicked, and the only ones that stalled were like bug 1.
- 400 such camps through the server, checking each round, the dancers' views, the draft and the classes
  against the rules, and that a new list changes no estimate or round.
- Camps of 100 with known abilities and with lists, in which 81% to 88% got their true level. 56 camps
  in which every score in a role was the same, whose ties all went by number.
- Odd lists, names and numbers in paths. Every route of an audition as a stranger, another organizer,
  a dancer and a teacher. Repeats, and 16 callers at once starting a round, registering or publishing.
- Killing the server while eight teachers were scoring, which lost no acknowledged score. Restarts
  before and after publishing, and deleting an account.
- 500 dancers, 40 teachers and 200 rounds, with all in both roles or with few leaders, and with 19,200
  listed students. Starting a round, the standings, the draft and publishing each took 0.1 s or less.
