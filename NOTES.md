# Notes

## Rules that must always hold
1. Food and signals move only between neighbors on the stem, at most one step per tick.
2. Passing things along the stem neither makes nor loses nourishment, and drops no signal.
3. If the stem breaks, every body belongs to exactly one piece, and nothing passes across the break.
4. My body performs only its own specialty, whatever I or my reflexes tell it. So only a digester feeds.
5. I pay for a sting only when it hits a predator.
6. Nobody else can take or steer my body, not even a follower.
7. My reflexes act for me while I'm away, steer only my body, and change only by my own commands.
8. I lose a living body only by leaving it, by a week's absence, by holding a bud back, or by being
   stranded after I turned following on. Keeping to my instincts never holds a bud back.
9. At least 20 ticks pass between my giving up or losing a body and my next one, even if I follow.
10. Following never stretches my week.
11. Nothing that I'm shown or told, even in my diary, gives away a signal that isn't in my body, or a
    predator that it can't sense.
12. Nobody else learns my key from the server, or reads my diary.
13. News says that my body withered only if my diary does.
14. What the server confirmed survives a restart.
15. One address alone can't keep other addresses out.

## Other rules
These are the ones that neither SPEC.md nor README.md gives. `help` and `help rules` in the game give the
commands and the main numbers.

### The sea
- The main stem is the longest piece that has all four kinds of body. If there's none, a larva of 13
  hatches. Any other piece drifts off after 150 ticks with no player in it.
- The sea holds 1,000 bodies in all. When it's full, buds rest, and a larva waits for room for all
  13. The last places go to the oldest piece, and in it to the buds nearest the head.
- The colony stays between 200 m and 1,200 m. The swarm goes from 500 m to 800 m and back in 2,400
  ticks.
- Swimming isn't a signal: all of a piece's bodies feel it at once.

### A body's work and food
- In a tick, a body performs one action and may also send one signal, which goes both ways.
- A body is hungry below 20% food, and fed from 50%. Living costs 0.2% a tick, a stroke 0.8%, a sting
  2% and a tick of budding 3%. One prey gives 10%.
- A body that can't pay for an action, or can't do it, rests and isn't charged, and `look` says why.
- A digester keeps 4 prey, and a body carries at most 9. Any more, or any that passes the head, is
  lost.
- When a body withers, the stem closes up without breaking.

### Feeding
- Feeding needs no prey, costs nothing but the gift, and doesn't change the tick's seep. With nobody on
  that side, or no more food than living costs, the digester rests.
- A gift is only as much as is safe whatever the bodies beyond the two hold. It goes by the food that
  the two have after their own work and living, and before the seep. It's no more than the digester has,
  nor than the seep would leave it if its other neighbor were empty. It's no more than the seep would
  leave room for if the body beyond the neighbor were full. If that body is a digester, feeding or not,
  the gift and the seep beside it fill at most half of the neighbor's room.
- A gift crosses with the seep. So a body that's born between a bud and a digester gets what was meant
  for the bud, and a body that withers in that tick takes its gift with it.

### Buds
- A plain `bud` makes a swimmer, three stingers and a digester in turn, and never another bud.
  A birth of a named kind uses up one of those turns.
- A bud is "growing" if it budded in the last tick, even if that ended in a birth. Any other with a
  part-grown body is "paused".
- A bud is held back in a tick if its instincts would have budded and it had the food and the room,
  but its player's orders or reflexes left it resting. It counts those ticks, in a row or not, up to
  300. A tick that holds it back and leaves the count at 300 takes it from its player, even one who has
  just come.
- Only a bud's own player is shown its count.

### Predators and breaks
- A predator comes about every 120 ticks to a piece of 10 bodies or more.
- A stinger that's tangled, or senses no predator, can't sting, and an order to sting goes on running.
  `look` gives being tangled or too weak before there being no predator.
- A bite comes after that tick's step, so what was crossing the bitten link has just got across.
- After a bite, the head's end keeps the piece's number and its momentum. Broken pieces don't rejoin.

### Orders and reflexes
- Reflexes act whenever no order is in force, even if the player is connected. A body holds 20.
- Each of a player's lists of reflexes begins as that kind's instincts. Reflex commands need a body,
  and change only its kind's list.

### Getting and losing a body
- Unless it names a piece, `inhabit` means the main stem. With no main stem, the longest piece stands
  in. Places shift as bodies are born.
- `inhabit` is refused to a player who has a body, and for 20 ticks from the tick that `sea` shows
  when they first have none, however they lost it. A newcomer doesn't wait. Both refusals come before
  any about the body that was asked for, even if the words name no body at all.
- A player's week is 302,400 ticks without signing in or giving a command, not counting commands that
  only look or are refused. `follow on` and `follow off` count. When it ends, the name and the reflexes
  stay theirs.

### Following
- Following is off at first. `leave` and losing a held-back bud turn it off, and `inhabit` leaves it as
  it is.
- A body is open to a follower if it's free, on the main stem, and of the kind that they have or last
  had, unless it's the main stem's only free body. Nothing is open with no main stem. A body that's
  freed in a tick is free at the end of that tick.
- Nothing is open to someone who never had a body, though they can turn following on. `follow on` and
  `follow` then tell them that it can't place them until they inhabit a body once.
- A follower is stranded if, while they followed in this body, the last 100 ticks all ended with it
  off the main stem, as every body is when there's none. `follow on` doesn't restart that count
  unless following was off.
- At the end of a tick, each stranded follower gives their body up if one is open to them, which
  reserves nothing. Then followers whose wait is over are placed, each in the open body nearest the
  head: longest without a body first, and then by name, in ASCII order. One with nothing open holds
  nobody up.

### Charts, news and diaries
- Anyone can chart any piece as it is now, but a chart never shows a signal or a predator. Unless it
  names a piece, `chart` means the player's own, or if they have none, the one that `inhabit` would.
- News tells a player that their body withered once on each connection that was then signed in with news
  on, even one that has fallen behind. A later connection is told only that they have no body.
- News warns a bud's player when its count is 240, or as soon as they take the bud, sign in or turn news
  on with the count that high.
- News tells a player why they lost a held-back bud, or gave up a stranded body, on each connection until
  they have another. It tells a follower that they were placed on each connection while they have that
  body.
- News of a command on another connection may wait for the next tick.
- A diary keeps its last 20 entries: getting a body, giving one up or losing it, and a break of the
  player's piece if they had their body both before and after that tick. A week that ends with no
  body adds none. A body that withers just as the week ends is entered as withered.

### Names and connections
- There's room for 100,000 names. A lost key can't be replaced, even if it was the reply to `join`
  that was lost. If the server can't confirm a join, it gives the key anyway.
- Before signing in, a wrong key, a line that isn't a command or five silent minutes ends the
  connection. A line over 256 bytes, or one that's left half sent for five minutes, ends even a player's.
- After a burst of 50 lines, a connection is slowed to 10 a second.
- An IPv6 /48 counts as one address. If dozens of an address's connections are being refused at once,
  the rest are reset without a `bye:`.

### Saving
- No time passes while the server is down, or can't save. While it can't save, a player who has a
  body or follows can't sign in.
- A saved game that's cut short after a crash opens at an earlier tick, without what was in the lost part.
- In a game saved before there were diaries, a player with no body counts as never having had one.
  They still finish their wait.
