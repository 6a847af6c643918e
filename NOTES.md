# Notes

## Open questions
- **May the chart know more than a body could?** SPEC.md has signals travel slowly, and also asks for
  a chart of the colony. Here the chart is always up to date, but shows neither signals nor
  predators, so a warning still has to travel along the stem.
- **Is swimming a signal?** Here it isn't. A piece moves as one, and all of its bodies feel that at
  once.
- **Can pieces join again?** Here a break is for good.

## Rules that must always hold
1. Food and signals move only between neighbors on the stem, at most one step per tick.
2. The stem neither makes nor loses nourishment, and never drops a signal on its way.
3. My body performs only its own specialty, whatever I or my reflexes tell it.
4. If the stem breaks, every body belongs to exactly one piece, and nothing passes across the break.
5. Nobody else can take or steer my body.
6. While I'm away my reflexes act for me, and what the server confirmed survives a restart.
