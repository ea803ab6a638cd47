# Reviews

## 2027-01-08, at baddf55
**No bug found.** Four cases that could hurt a player are below, for the owner to decide.

### What was tried, on the built server
- 240 random games (864 turns), with odd sculpts and up to six a side, against a model written apart
  from the code. Refusals, steps, blocking, sampled sight lines, throws, scores and winners agreed, as
  did each report's ends, hits, and steps blocked or undone. Hits were judged to 8 points of share.
  Right guesses gave the replay's frames.
- A kill between orders and deadline, and reading replays again after a restart and after the opponent
  left. Data from the first release and from the one before reports gave the ticket's case 6.
- Strangers on every game route, odd JSON, names, ids and pages, a repeated challenge, accepts that race
  each other or a withdrawal, 130 challenges from 16 callers at once, and a lapse across a restart.
- A second server on the same data is refused. A journal that's cut in half loads, with a warning.
- Of 108 rehearsals at the limits, the slowest took 1 s, and 40 of those at once all got 200. With 95
  large games due together, another game's orders waited at most 0.2 s.
- In about 1,300 scenes of scouts behind scouts or at the edge of the view, the share was at most 13
  points out, which is within what README.md says.

### For the owner to decide, worst first
Figures are example scouts that stand and face the other side's edge, unless a case says otherwise.

1. **A replay's report can give a share that its own frames belie.** This is the open question in
   NOTES.md, and it sits badly with rule 12.
   - Input: a bare 600 by 600 tabletop with a `home_depth` of 299, and no orders. South has piece 0 at
     (300,280) watching 180, and piece 1 at (20,20) watching 332. North has piece 0 at (300,590) watching
     170, and piece 1 at (300,311) watching 0.
   - South's report has its piece 0 seen by north's piece 0 for 60 steps, with `most_exposed` 100. From
     310 mm that would hit. The same reply shows that enemy missing it at steps 4, 23 and 42, so the real
     share was under 78. North's piece 1, which south never sees, was in the way.
   - The ticket asks for the share that settles hits, and for every watcher. In the random games, 498 of
     5,356 entries left out a real watcher, and 5 named an enemy that never saw the figure. Nothing in
     the reply marks these. In the garden, south at (20,80) watching 180 is put out by north moving from
     (20,520) to (20,460), and its `seen_by` is empty.
2. **A figure whose center is just on a hedge is blind, though it can be seen and hit.** The middle of the
   example garden is such a place.
   - Input: in the garden, south is at (300,80) and north at (300,520). South moves to (300,230) in
     turn 1, and to (300,300) in turn 2.
   - South faces north with only open ground ahead, but never sees it or throws, and is out at step 52.
     Sent to (300,301), it sees north from step 12 and throws twice.
   - Every line from its eyes starts in the hedge, so this keeps to the rule that a line which touches
     one is blocked. But README.md only says that a hedge hides what's behind it.
3. **A wide figure can still win through a slit without being seen.** README.md names the unseen sliver,
   but not that it can throw.
   - Input: a 600 by 600 tabletop with a `home_depth` of 299, and walls 60 high from (0,448) to (303,448)
     and from (311,448) to (600,448). North, at (300,500), is one cylinder of radius 50 and height 40,
     with an eye height of 35 and a range of 1000. South is at (352,270).
   - South is hit at steps 4, 23 and 42. It faces the slit, and sees nobody in any frame.
4. **A new `SCULPTOR_NAME` adds a sculptor, and doesn't replace the old one.** NOTES.md says that there's
   one. After a start with `sue` and a restart with `sal`, both get 201 from `POST /figures`. No route
   lets one remove the other, so a sculptor's stolen password keeps its rights.
