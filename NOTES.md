# Notes

## Open questions
- **May one player hold the colony back?** Here whoever takes the only bud and says `forget all` stops
  all growth for as long as they keep it, and no larva hatches, since the stem has every kind. One
  address also gets enough names to take a whole larva. A shorter absence, a limit on bodies for
  each address, or a larva after a long time with no birth would each help.
- **May the chart know more than a body could?** SPEC.md has signals travel slowly, and also asks for
  a chart of the colony. Here anyone can chart any piece as it is now, but a chart shows neither
  signals nor predators, so a warning still has to travel along the stem. For the same reason there's
  no chat, only the eight signals.
- **May a player scout by changing bodies?** Here anyone can `inhabit` any free body at once, in any
  piece, and `look` from it. So a player can learn of a far predator or signal, and start a warning
  somewhere else, faster than a nerve could carry it. A wait between moves would stop that.
- **Is swimming a signal?** Here it isn't. A piece moves as one, and all of its bodies feel that at
  once. So `when moving` can start a signal at the far end sooner than a nerve could bring it.
- **Is a bud that has paused still growing?** Here `chart` and `look` say so of any bud with a
  part-grown body, however long it has rested. They could show only those that worked last tick.
- **Can pieces join again?** Here a break is for good.

## Rules that must always hold
1. Food and signals move only between neighbors on the stem, at most one step per tick.
2. Passing things along the stem neither makes nor loses nourishment, and drops no signal.
3. My body performs only its own specialty, whatever I or my reflexes tell it.
4. If the stem breaks, every body belongs to exactly one piece, and nothing passes across the break.
5. Nobody else can take or steer my body.
6. While I'm away my reflexes act for me, and what the server confirmed survives a restart.
7. Nothing that I'm shown or told gives away a signal that isn't in my body, or a predator that it
   can't sense.
8. Nobody else learns my key from the server.

## Other rules
`help` and `help rules` in the game give the commands and the main numbers.
- In a tick, a body performs one action and may also send one signal, which goes both ways.
- Reflexes act whenever no order is in force, even if the player is connected. A body holds 20.
- A player starts in a body with its instincts. Their reflexes are lost when they leave it.
- A player loses their body after 302,400 ticks (a week at the usual speed) without signing in or
  giving it a command, not counting commands that only look. The name stays theirs.
- A body is hungry below 20% food, and fed from 50%. Living costs 0.2% a tick, a stroke 0.8%, a sting
  2% and a tick of budding 3%. One prey gives 10%. A body that can't pay for an action, or can't
  do it, rests and isn't charged, and `look` says why.
- A digester keeps 4 prey, and a body carries at most 9. Any more, or any that passes the head, is
  lost.
- A plain `bud` makes a swimmer, three stingers and a digester in turn, and never another bud.
  A birth of a named kind uses up one of those turns.
- A withered body takes what it held with it, and the stem closes up without breaking.
- A predator comes about every 120 ticks to a piece of 10 bodies or more. A tangled stinger can't
  sting it. After a bite, the head's end keeps the piece's number and its momentum.
- A bite comes after that tick's step, so what was crossing the bitten link has just got across.
- The colony stays between 200 m and 1,200 m. The swarm goes from 500 m to 800 m and back in 2,400
  ticks.
- The main stem is the longest piece that has all four kinds of body. If there's none, a larva of 13
  hatches. Any other piece drifts off after 150 ticks with no player in it.
- `inhabit KIND` looks on the main stem. `inhabit PLACE` and `chart` mean the player's own piece, if
  they have one. With no main stem, the longest piece stands in. Places shift as bodies are born.
- The sea holds 1,000 bodies in all. When it's full, buds rest, and a larva waits for room for all
  13. The last places go to the oldest piece, and in it to the buds nearest the head.
- No time passes while the server is down, or can't save. While it can't save, a player who has a
  body can't sign in.
- There's room for 100,000 names. A lost key can't be replaced, even if it was the reply to `join`
  that was lost. If the server can't confirm a join, it gives the key anyway.
- Before signing in, a wrong key, a line that isn't a command or five silent minutes ends the
  connection. A line over 256 bytes always does.
- After a burst of 50 lines, a connection is slowed to 10 a second.
