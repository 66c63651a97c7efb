# Reviews

## 2027-01-09, after the lists of students

Two bugs, both against rule 9 in NOTES.md: an evening that could end runs to the limit of 200 rounds,
and then can't be published. Both are rare, and were seen on the built server. In both, every watched
couple is scored 5 and 5 before the next round starts, and settings that aren't given are the defaults.

### Bug 1: one listed student keeps a new camp from ever being seen enough

**Input**
1. Create `{"name":"C","levels":[{"name":"Open"}],"required_partners":4,"couples_per_teacher":1}`.
2. Register six dancers. Dancer 5 follows, and the others have `["leader","follower"]`.
3. Register two teachers, the second with `"students":[4]`.
4. Start and score rounds until one is refused.

**The right answer.** Dancer 4 is `too_few_teachers`, the other five are seen enough, and the next round
is refused with `too_few_teachers`. Each of the five has at least four possible partners, and teacher 1
may watch any couple. Rule 9 says that everyone is seen enough where that's possible, and NOTES.md's
open question says that where lists bring this state about, someone is switched. With no list, this
camp ends in 13 rounds. With the list and `couples_per_teacher` 4, it ends rightly in 10.

**What it did.** Nobody gains a partner or a teacher after round 9. In each of rounds 10 to 200, dancers
1 and 6 lead 2 and 3, all four stay `needs_seeing`, and dancer 4 is never called. Round 201 is 409
`too_many_rounds`. Clearing the list or withdrawing dancer 4 is then too late: publishing is 409
`not_seen_enough`, for dancer 1 as a leader.

### Bug 2: with no lists, ordinary requests reach the state in NOTES.md's open question

**Input**
1. Create `{"name":"C","levels":[{"name":"Lower"},{"name":"Upper"}],"max_songs":12}`.
2. Register followers 1 and 2, dancers 3 to 6 with `["leader","follower"]`, and two teachers.
3. Play 11 rounds, after which nobody is `needs_seeing`.
4. Decide dancer 3 into Upper in both roles. Withdraw 4, 5 and 6, give 1 and 2 both roles, and
   register followers 7 and 8.
5. Start and score rounds until one is refused.

**The right answer.** `all_settled`, by rule 9. Dancers 1 and 2 can each lead the other or 3, and 7 and 8
can follow 3. With `max_songs` 8, the same requests end so after round 20.

**What it did.** Dancers 1 and 2 lead 7 and 8 in each of rounds 12 to 200, and all four stay
`needs_seeing` with two partners. Round 201 is 409 `too_many_rounds`, and publishing is refused.
NOTES.md names this state and asks whether it may be mended. That's still for the owner to answer.

### For the owner to decide

README.md or NOTES.md allows each of these. I tried them, and they could hurt a user.
- **Giving a teacher a list puts them back to work.** After `"is_watching":false`, a change with just
  `name` and `students` makes it true again, and the next round gives couples to someone who has gone
  home. A field that's left out is kept if it's `students`, but reset if it's `is_watching`.
- **A list that comes late leaves the teacher's scores in place.** After being listed, a teacher
  changed their student's score from 5 to 10. They were one of the two required teachers, and the
  classes were published. The ticket asks for this, but nothing warns the organizer.
- **The refusal can point the wrong way.** When a list leaves a dancer too few teachers, the next round
  is refused with "Too few teachers are watching.", even if all are. It names neither the list nor the
  dancer. With three teachers who each knew about 15% of a camp of 100, 8 of the 106 results were held up.
- **The limit of 200 rounds comes with no warning.** With 3 leaders, 200 followers and 8 teachers, the
  rounds ran out and the classes couldn't be made.
- **Nothing limits the gap between the roles.** 6 leaders and 30 followers were published as three
  classes of 2 and 10.
- **The organizer can rewrite a score unseen,** by replacing a teacher's token. The round shows the new
  score under that teacher's name. Anyone who can reach the service can become an organizer, though
  only of their own auditions.

### Tried, with no other bug found

- About 3 million small camps through the planner, with lists, forgotten scores, decisions and changes
  of role. None panicked, and the only ones that stalled were like bug 1.
- 400 such camps through the server, checking each round, the dancers' views, the draft and the classes
  against the rules, and that a new list changes no estimate or round.
- Camps of 100 with known abilities and with lists, in which 81% to 88% got their true level. 56 camps
  in which every score in a role was the same, whose ties all went by number.
- Odd lists, names and numbers in paths. Every route of an audition as a stranger, another organizer,
  a dancer and a teacher. Repeats, and 16 callers at once starting a round, registering or publishing.
- Killing the server while eight teachers were scoring, which lost no acknowledged score. Restarts
  before and after publishing, and deleting an account.
- 500 dancers, 40 teachers and 200 rounds, with all in both roles or with few leaders, and with 19,200
  listed students. Starting a round, the standings, the draft and publishing each took 0.1 s or less.

## 2027-01-09, a second look at the same code

One small bug, seen on the built server. Bugs 1 and 2 above are still open.

### Bug 3: of two dancers with the same record, the later one can get the higher class

**Input**
1. Create `{"name":"C","levels":[{"name":"Low"},{"name":"Mid"},{"name":"High"}],"max_songs":3}`.
2. Register leaders 1 to 3, followers 4 to 6, and two teachers.
3. Play the three rounds. Both teachers always give dancers 1 to 6 the scores 5, 5, 3, 7, 5 and 6.
4. Publish.

**The right answer.** Dancer 1 is in High, and dancer 2 in Mid. Each danced once with each follower
before both teachers, and all of their scores and their partners' were the same. So the model gives
them the same estimate, and NOTES.md and README.md say that a tie goes to whoever registered first.

**What it did.** It published dancer 2 in High and dancer 1 in Mid, with an `ability` of 4.95 for
both. If dancer 6's score is 5 or 7 instead, the two leaders are the right way round. The later dancer
won in 47 of 1,400 such camps, with three or four in each role. It takes identical records, so it's
unlikely in a large camp.

### For the owner to decide

Nothing in the spec rules these out. I tried them, and they could hurt a user.
- **Lists that split a camp in two give wrong classes, with no warning.** I took 100 dancers in two
  levels. Teachers 1 to 4 listed dancers 1 to 50, who always scored 6, 7 or 8. Teachers 5 to 8 listed
  the rest, who always scored 2, 3 or 4. No teacher saw both schools, so most of the gap was taken for
  strictness. 16 dancers who scored 4 were published in Upper, and 16 who scored 6 in Lower. All were
  `settled`, with an `uncertainty` of 0.12 or less and abilities about 1.5 off. Those scores can't
  tell a strong school from lenient teachers, but nothing says so. Everyone was placed rightly with no
  lists, with a ninth teacher who listed nobody, or with four dancers of each school unlisted.
- **What's published may not be the draft that was approved.** A teacher corrected two scores just
  after the draft was read. Publishing then gave other classes, for good, with no warning.
- **A teacher who never scores is waited for until the rounds run out.** With three teachers, all
  required, and one of them silent, 100 dancers were called for 200 rounds as `needs_seeing`.
  Lowering `required_teachers` then let the classes be made. With teachers to spare, it cost 3 rounds.
- **In a small camp, one role's scores can change the class in the other.** Taking 3 off a dancer's
  scores as a leader moved their estimate as a follower by up to 0.14. That changed their level in 2
  of 40 camps of 12, and in none of 40 camps of 100. NOTES.md allows it, but SPEC.md says "independent".

### Tried, with no other bug found

- The build from before the lists beside this one, in 250 camps with none listed. All 26,000 replies
  were the same, apart from the new field.
- Data saved by that build and by the first one, which both carried on. Going back a build is refused.
- 20,000 camps of 5 to 40 with noisy scores, often given a round or two late, and with lists by school.
  Every evening ended, and no teacher watched a student.
- The estimates, beside a separate fit of the same model that was run to the end. In 12 camps, some
  lopsided or split by lists, they were within 0.04.
- Each data file cut short, changed or missing, a data folder behind a link or replaced while in use,
  and two servers on one folder. Nothing was lost silently, though after a kill, a journal that was
  cut in half starts with what's left, and only the log says so.
- Idempotency keys that are repeated, shared by two teachers or sent with a replaced token. Misspelled
  and repeated fields, an organizer named like a pass, and a deleted organizer's name taken again.
- 500 dancers in both roles, 20 tight levels, 150 rounds and 1,000 decisions, with the longest names
  and reasons in emoji. A round, the draft, publishing and a restart each took under 0.1 s.
