# Notes

## Open questions
None.

## Rules that must always hold
1. Nobody throws at a figure unless some part of it is visible from the thrower's eyes.
2. No figure moves farther in a turn than its allowance.
3. No figure moves through a wall.
4. Throws made at the same instant all count, whoever submitted first.
5. My opponent never learns my orders, or where my figures are, beyond what their figures saw.
6. A turn is played once, at its deadline, with the last orders that I was told were saved, unless the
   game is resigned first.
7. No game starts at or after its challenge's `accept_by`.
8. A figure never looks an enemy in the eyes, within its field of view, without seeing it.
9. A rehearsal saves nothing, and my opponent can't tell that I made one.
10. A rehearsal's reply or refusal never depends on where the enemy really is, or on their orders,
    beyond what I've already been shown.
11. If I guess every enemy's stance and orders rightly, and none is aiming or packing, my replay of
    those orders has just the rehearsal's frames.
12. A report never contradicts its replay's frames, and never gives away an unseen enemy. Its shares are
    for the tabletop as my side saw it, so a miss beside a share of 100 is no contradiction.
13. A played turn keeps its replay and its report, word for word, whatever has happened since.
14. Once I'm told that my account is deleted, I win no game that was in play, and none of mine starts
    or plays another turn.
15. Only the current sculptor can change the catalog.

## Other rules
- The allowance is measured along the ordered path, leg by leg, each rounded up to a millimetre. A
  figure's place at each step is rounded to whole millimetres, toward the start of the leg, and walls
  are tested on those places. On a diagonal they zigzag, so their distances can add up to more than
  the allowance, such as 122 mm for 120, and 31 for 24.
- A figure can push through a hedge, but never through a wall, however low.
- Figures never touch. One waits if its step would touch another, whether that one stays put or takes
  its own step, and its later orders wait too. So a figure that's close behind another starts a step
  late. Neither has priority, so two that meet head on both stop. What isn't done when the turn ends
  is dropped.
- A sight line that grazes an edge is blocked.
- A turn and a rehearsal go by today's sight, even in a game that began under an earlier release. A
  played turn's report goes by the sight that it was played with.
- Sight is tried to a figure's eyes, which are above its center at its pose's eye height, and to 120
  spots on each cylinder: 24 around it, at its top, its bottom and each quarter of its height.
- An outline is the figure as seen from the side, without tops or undersides.
- A hedge that a figure stands in covers only what's behind it. What sticks out in front is exposed, so
  backing into a hedge gives no cover.
- A wall or hedge that's seen end on covers none of a figure's outline, since it has no thickness.
- The part of a figure that's outside the field of view doesn't count as exposed.
- There are no dice, and three hits put a figure out.
- A figure throws at a target that it would hit if there is one, then at the nearest, and then at the
  first in the other squad. It throws even if it can only miss.
- A figure is on the move at every step of a move, however slow it is, but not while it's blocked.
- Aim is lost when no enemy is in sight and in range. Aim and packing carry over to the next turn.
- A figure that's put out still sees and throws at that step, and then leaves the tabletop. A turn
  ends at the step when a side has nobody left.
- A player learns of every snowball thrown at their figures, but not who threw it unless the thrower
  is in sight. They also learn that a figure was blocked, even by one that it can't see.
- A frame's incoming snowballs are listed by thrower, unseen ones first, then by target, and misses
  before hits, so their order names nobody.
- A replay's `seen_by` counts an enemy only at the steps when one of my figures sees it. That needn't
  be the figure that it's watching.
- An enemy that none of my figures sees at a step is no cover in that step's part of the report, since
  that would show where it stood. So a watcher's `steps` and `most_exposed` can be more than it really
  had, and its `first_step` earlier. Its throws are still settled by the real share.
- Both players know the score and which figures are in each squad. The opponent sees the challenger's
  figures before choosing, but not where they stand.
- A turn ends at its deadline, even if both sides have sent orders, so they can be changed until then.
- A turn can be rehearsed just while it takes orders, so not from its deadline on.
- A rehearsal checks my orders first, and then each guess in the order given: its piece, its place
  (the edge, walls, other figures) and its orders. Otherwise the order of the guesses changes nothing.
- A guess with a coordinate outside 0 to 3000 is a `bad_request`, as any such place is, and not
  `off_the_table`.
- In a rehearsal an empty list isn't a missing one. `"pieces":[]` gives no orders, whatever is saved,
  and `"enemies":[]` leaves every enemy off the tabletop.
- A rehearsal ends early only when a side has nobody left. An enemy that's left off the tabletop still
  counts, unless it was already out.
- An outage over a deadline costs the open turn, which is played as the server comes back, with
  whatever orders were saved. It costs no more, since a deadline counts from when the turn before was
  played.
- A restart doesn't extend a challenge's `accept_by`. Once it lapses it goes as a withdrawn one does,
  and no longer counts toward the 100 games.
- A challenge that was stored without an `accept_by` stays open.
- A challenge counts only toward the challenger's 100 games. A player who has 100 is told that, and not
  `too_many_challenges`.
- Challenges that an earlier release stored count toward the three, and stay even if there are more.
- Sign-up is open to anyone.
- Anyone may field any figure.
- A sculptor who has been replaced is an ordinary player for good, so a start with her name changes
  nothing. Naming someone who is still a sculptor needs no password, and ignores the name's case.
- Data from an earlier release may have several sculptors, who all stay until a start names one.
- Catalog entries aren't edited: the sculptor adds a new one and withdraws the old. A game keeps the
  figures and the tabletop that it was given.
- Deleting an account resigns its games, even one whose turn is overdue, and ends its challenges. From
  the 204 on, accepting one gets 404, and the opponent's own resigning gets `not_playing`. The rest may
  take a minute to show, and until then the game takes orders that are never played. Opponents keep
  their own replays.
