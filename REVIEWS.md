# Reviews

## 2027-01-08, at baddf55
**No bug found.** Four cases that could hurt a player are below, for the owner to decide.

### What was tried, on the built server
- 240 random games (864 turns), with odd sculpts and up to six a side, against a model written apart
  from the code. Refusals, steps, blocking, sampled sight lines, throws, scores and winners agreed, as
  did each report's ends, hits, and steps blocked or undone. Hits were judged to 8 points of share.
  Right guesses gave the replay's frames.
- A kill between orders and deadline, and reading replays again after a restart and after the opponent
  left. Data from the first release and from the one before reports gave the ticket's case 6.
- Strangers on every game route, odd JSON, names, ids and pages, a repeated challenge, accepts that race
  each other or a withdrawal, 130 challenges from 16 callers at once, and a lapse across a restart.
- A second server on the same data is refused. A journal that's cut in half loads, with a warning.
- Of 108 rehearsals at the limits, the slowest took 1 s, and 40 of those at once all got 200. With 95
  large games due together, another game's orders waited at most 0.2 s.
- In about 1,300 scenes of scouts behind scouts or at the edge of the view, the share was at most 13
  points out, which is within what README.md says.

### For the owner to decide, worst first
Figures are example scouts that stand and face the other side's edge, unless a case says otherwise.

1. **A replay's report can give a share that its own frames belie.** This is the open question in
   NOTES.md, and it sits badly with rule 12.
   - Input: a bare 600 by 600 tabletop with a `home_depth` of 299, and no orders. South has piece 0 at
     (300,280) watching 180, and piece 1 at (20,20) watching 332. North has piece 0 at (300,590) watching
     170, and piece 1 at (300,311) watching 0.
   - South's report has its piece 0 seen by north's piece 0 for 60 steps, with `most_exposed` 100. From
     310 mm that would hit. The same reply shows that enemy missing it at steps 4, 23 and 42, so the real
     share was under 78. North's piece 1, which south never sees, was in the way.
   - The ticket asks for the share that settles hits, and for every watcher. In the random games, 498 of
     5,356 entries left out a real watcher, and 5 named an enemy that never saw the figure. Nothing in
     the reply marks these. In the garden, south at (20,80) watching 180 is put out by north moving from
     (20,520) to (20,460), and its `seen_by` is empty.
2. **A figure whose center is just on a hedge is blind, though it can be seen and hit.** The middle of the
   example garden is such a place.
   - Input: in the garden, south is at (300,80) and north at (300,520). South moves to (300,230) in
     turn 1, and to (300,300) in turn 2.
   - South faces north with only open ground ahead, but never sees it or throws, and is out at step 52.
     Sent to (300,301), it sees north from step 12 and throws twice.
   - Every line from its eyes starts in the hedge, so this keeps to the rule that a line which touches
     one is blocked. But README.md only says that a hedge hides what's behind it.
3. **A wide figure can still win through a slit without being seen.** README.md names the unseen sliver,
   but not that it can throw.
   - Input: a 600 by 600 tabletop with a `home_depth` of 299, and walls 60 high from (0,448) to (303,448)
     and from (311,448) to (600,448). North, at (300,500), is one cylinder of radius 50 and height 40,
     with an eye height of 35 and a range of 1000. South is at (352,270).
   - South is hit at steps 4, 23 and 42. It faces the slit, and sees nobody in any frame.
4. **A new `SCULPTOR_NAME` adds a sculptor, and doesn't replace the old one.** NOTES.md says that there's
   one. After a start with `sue` and a restart with `sal`, both get 201 from `POST /figures`. No route
   lets one remove the other, so a sculptor's stolen password keeps its rights.

## 2027-01-08, second review, at 6ed8f40
**One bug found,** and it needs unlucky timing. Three more cases are for the owner to decide.

### Bug: a deleted account can still win a game, or start one
- Input: the example garden and scouts, with 10-second turns.
  1. Bo plays north in 20 games and resigns each, keeping the records.
  2. In a new game, Ann is south at (20,80) watching 180, and Bo is north at (20,520). Bo saves a move to
     (20,460) for turn 1.
  3. Eight seconds before the deadline, Bo sends `DELETE /me` and gets 204.
  4. Stop the server at once with SIGTERM, and start it after the deadline. Ann reads the game.
- Right answer: `{"winner":"south","reason":"resignation"}`, with no turn played. NOTES.md says "Deleting
  an account resigns its games and ends its challenges", and the deletion was confirmed before the deadline.
- What it did: turn 1 was played on Bo's orders, and Ann's final result is
  `{"winner":"north","reason":"knockout"}`, with no `opponent`. That happened 3 times of 3.
- The same wrong result came 3 times of 3 in each of these, and the last two have no restart:
  - Bo has 5 finished games, and the server is killed in step 4.
  - Bo has 99, and leaves 30 ms before the deadline.
  - Bo has 99, and leaves a second before it, while 300 of the large games of case 1 below are in play.
- When Bo had no other games, Ann won by resignation in all 9 tries.
- Challenges have the same gap, even with no other games. Bo challenges Ann and deletes his account. If she
  accepts straight after his 204, she should get 404. She got 200 in 10 tries of 10, and a moment later had
  a win by resignation.

### For the owner to decide, worst first
1. **A stranger can make everyone's turns late.** Sign-up is open, and the limit of 100 games is for each
   account.
   - Input: the catalog has a figure of six cylinders of radius 50 and height 40, with an eye height of 100
     and a range of 1. It also has a tabletop of 3 m a side, with 63 walls 1 high across the middle and
     then one 300 high. One caller makes 40 accounts, and starts 2,000 games of six a side with 10-second
     turns. That took 40 s.
   - Two other players' 10-second turns were then played 61 and 67 s after their deadlines. With 500 such
     games it was 7 s. Their orders were still saved at once, and no turn was lost.
2. **A stranger can bury a player's games under challenges.** NOTES.md counts a challenge only toward the
   challenger's limit, so nothing bounds how many one player gets.
   - Input: 10 new accounts each challenge Bo 100 times, with 30-day turns. That took 2 s.
   - Ann's next challenge is on page 21 of Bo's `GET /games`. The others last 90 days unless he declines
     each, and the list has no filter.
3. **What goes unseen can be much more than the sliver that README.md names.** No spot is on the lowest
   quarter of a cylinder.
   - Input: a bare 600 by 600 tabletop with a `home_depth` of 299. South has a scout at (300,100), and a
     tree at (315,162) watching 180: a trunk of radius 2 and height 35, under a crown of radius 50 and
     height 100. North has a cylinder of radius 20 and height 170 at (300,330), with an eye height of 160,
     and a scout at (20,580) watching 0.
   - Under the crown, south's scout has a clear view of about 40 by 40 mm of the cylinder, which is more
     than a whole scout. It never sees it or throws. If the cylinder is 150 high, with an eye height of
     140, the scout sees it at all 60 steps and throws three times.

### What else was tried, on the built server
- 100 games of six a side played to turn 30, with four kills, and rehearsals just after each restart. Turn
  1's replay read the same at the end, and the opponent's replays outlasted deleting a game and the account.
- One game carried through five releases in order, with orders saved before each upgrade. Old replays
  stayed as they were, and an old challenge stayed open. Going back a release is refused, and loses nothing.
- Damaged data. A replay file that's cut short or missing, or a missing journal, stops the start with a
  clear message. With 64 bytes overwritten, one of 6,000 replays gave 500 and the rest were unchanged. A
  data folder behind a link works.
- Floods of the costliest replay and rehearsal, from up to 900 callers. Another game's orders and replays
  all succeeded, within 0.2 s. Its rehearsals got 503 only at 900.
- 32 rehearsals built to be slow, with rising walls, fences and figures in file. The slowest took 0.7 s.
- Repeats with an `Idempotency-Key`, which don't undo later orders, and 40 wrong passwords in a row.
- Taking a deleted player's or sculptor's name, which gives none of their games or rights, and naming an
  existing player as `SCULPTOR_NAME`, which doesn't promote them.
