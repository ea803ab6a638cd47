# Notes

## Open questions
SPEC.md is a short brief. These are the choices that its owner is likeliest to want changed.

- **Who is the sculptor?** One account, named when the server starts. Only she enters figures and
  tabletops. Anyone may sign up and field any figure, since nothing records who owns which.
- **How does a hedge differ from a wall?** Both hide what's behind them, up to their height. A figure
  can push through a hedge, but never through a wall, however low.
- **How is a throw settled, and who wins?** Without dice: by distance, and by how much of the target
  shows. Three hits put a figure out, and the last side standing wins.
- **Should a turn end early once both sides have sent orders?** It doesn't. The brief says "at the
  deadline", so orders can be changed until then.

## Rules that must always hold
1. Nobody throws at a figure unless some part of it is visible from the thrower's eyes.
2. No figure moves farther in a turn than its allowance.
3. No figure moves through a wall.
4. Throws made at the same instant all count, whoever submitted first.
5. My opponent never learns my orders, or where my figures are, beyond what their figures saw.
6. A turn is played once, at its deadline, with the last orders that I was told were saved.
