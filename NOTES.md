# Notes

## Open questions
None.

## Rules that must always hold
1. Nobody throws at a figure unless some part of it is visible from the thrower's eyes.
2. No figure moves farther in a turn than its allowance.
3. No figure moves through a wall.
4. Throws made at the same instant all count, whoever submitted first.
5. My opponent never learns my orders, or where my figures are, beyond what their figures saw.
6. A turn is played once, at its deadline, with the last orders that I was told were saved, unless the
   game is resigned first.
7. No game starts at or after its challenge's `accept_by`.
8. A figure never looks an enemy in the eyes, within its field of view, without seeing it.
9. A rehearsal saves nothing, and my opponent can't tell that I made one.
10. A rehearsal's reply or refusal never depends on where the enemy really is, or on their orders,
    beyond what I've already been shown.
11. If I guess every enemy's stance and orders rightly, and none is aiming or packing, my replay of
    those orders has just the rehearsal's frames.
12. A report never contradicts its replay's frames, and never gives away an unseen enemy, who is neither
    a watcher nor cover in it. So a watcher's `steps` and `most_exposed` can be more than it really had,
    and its `first_step` earlier. Throws go by the real share, so a miss beside a share of 100 is no
    contradiction.
13. A played turn keeps its replay and its report, word for word, whatever has happened since.
14. Once I'm told that my account is deleted, I win no game that was in play, and none of mine starts
    or plays another turn, even one that's overdue. My games are resigned and my challenges end, so
    accepting one gets 404, and my opponent's own resigning gets `not_playing`. The rest may take a minute
    to show, and until then a game takes orders that are never played. Opponents keep their own replays.
15. Only the current sculptor can change the catalog.

## Other rules
- The allowance is measured along the ordered path, leg by leg, each rounded up to a millimetre. A
  figure's place at each step is rounded to whole millimetres, toward the start of the leg, and walls
  are tested on those places. On a diagonal they zigzag, so their distances can add up to more than
  the allowance, such as 122 mm for 120, and 31 for 24.
- When a figure is blocked, its later orders wait too, so one that's close behind another starts a step
  late. Neither of two figures has priority. What isn't done when the turn ends is dropped.
- A figure's eyes are above its center, and a sight line that grazes an edge is blocked.
- A turn and a rehearsal go by today's sight, even in a game that began under an earlier release.
- A figure throws at a target that it would hit if there is one, then at the nearest, and then at the
  first in the other squad. It throws even if it can only miss.
- A figure aims as one on the move at every step of a move, however slow it is, but not while it's
  blocked. Aim is lost when no enemy is in sight and in range. Aim and packing carry over to the next turn.
- A figure that's put out still sees at that step, and then leaves the tabletop. A turn ends at the step
  when a side has nobody left.
- A player learns of every snowball thrown at their figures, and that a figure was blocked, even by an
  enemy that they can't see. Incoming snowballs are listed by thrower, unseen ones first, then by target,
  and misses before hits.
- Both players know the score and which figures are in each squad. Anyone may field any figure, and the
  opponent sees the challenger's before choosing.
- A turn waits for its deadline, even if both sides have sent orders. It takes orders and rehearsals until
  then, and neither from then on.
- An outage over a deadline costs the open turn, which is played as the server comes back, with
  whatever orders were saved. It costs no more, since a deadline counts from when the turn before was
  played.
- A rehearsal checks my orders first, and then each guess in the order given: its piece, its place
  (the edge, walls, other figures) and its orders. A coordinate outside 0 to 3000 is a `bad_request`, and
  not `off_the_table`.
- In a rehearsal an empty list isn't a missing one. `"pieces":[]` gives no orders, whatever is saved,
  and `"enemies":[]` leaves every enemy off the tabletop.
- A challenge counts only toward the challenger's 100 games, until it's accepted or gone. A player who has
  100 is told that, and not `too_many_challenges`.
- Challenges that an earlier release stored count toward the three, even if there are more, and one that
  has no `accept_by` never lapses.
- Data from an earlier release may have several sculptors, who all stay until a start names one. Naming
  someone who is still a sculptor needs no password, and ignores the name's case.
- Catalog entries aren't edited: the sculptor adds a new one and withdraws the old. A challenge or a game
  keeps the figures and the tabletop that it was given.
