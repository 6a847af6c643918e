# Notes

## Rules that must always hold
1. Food and signals move only between neighbors on the stem, at most one step per tick.
2. Passing things along the stem neither makes nor loses nourishment, and drops no signal.
3. My body performs only its own specialty, whatever I or my reflexes tell it.
4. If the stem breaks, every body belongs to exactly one piece, and nothing passes across the break.
5. Nobody else can take or steer my body.
6. While I'm away my reflexes act for me, and what the server confirmed survives a restart.
7. Nothing that I'm shown or told gives away a signal that isn't in my body, or a predator that it
   can't sense.
8. Nobody else learns my key from the server.
9. I lose a living body only by leaving it, by a week's absence, by holding a bud back, or by being
   stranded after I turned following on. Keeping to my instincts never holds a bud back.
10. At least 20 ticks pass between my giving up or losing a body and my next one.
11. Following never takes another's body, skips my wait or stretches my week.
12. My reflexes change only by my own commands, and steer only my body.
13. Only I can read my diary, and it gives away no signal or predator.
14. Only a digester can feed.
15. A colony in which nobody feeds lives just as it did before there was feeding, except that a sting
    with no predator near is a rest.
16. One address alone can't keep other addresses out.
17. I pay for a sting only when it hits a predator.
18. News says that my body withered only if my diary does.

## Other rules
`help` and `help rules` in the game give the commands and the main numbers.
- In a tick, a body performs one action and may also send one signal, which goes both ways.
- Reflexes act whenever no order is in force, even if the player is connected. A body holds 20.
- A player has a list of reflexes for each kind, which begins as its instincts. Any body that they
  get starts with that list and no orders. Reflex commands need a body, and change only its kind's
  list. A body with no player acts on instinct.
- A player loses their body, and stops following, after 302,400 ticks (a week at the usual speed)
  without signing in or giving a command, not counting commands that only look or are refused.
  `follow on` and `follow off` count, and being placed doesn't. The name and the reflexes stay theirs.
- Following is off at first. `leave`, losing a held-back bud and a week's absence turn it off, and
  `inhabit` leaves it as it is.
- A body is open to a follower if it's free, on the main stem, and of the kind that they have or last
  had, unless it's the main stem's only free body. Nothing is open with no main stem, or to someone
  who never had a body. A body that's freed in a tick is free at the end of that tick.
- Someone who never had a body can still turn following on. `follow on` and `follow` then tell them that
  it can't place them until they inhabit a body once.
- A follower is stranded if, while they followed in this body, the last 100 ticks all ended with it
  off the main stem, as every body is when there's none. `follow on` doesn't restart that count
  unless following was off.
- At the end of a tick, each stranded follower gives their body up if one is open to them, which
  reserves nothing. Then followers whose wait is over are placed, each in the open body nearest the
  head: longest without a body first, and then by name, in ASCII order. One with nothing open holds
  nobody up.
- News tells a follower that they gave a body up, and why, on each connection until they have another.
  It tells them that they were placed on each connection while they have that body.
- News tells a player that their body withered once on each connection that was then signed in with news
  on, even one that has fallen behind. A later connection is told only that they have no body. News of a
  command on another connection may wait for the next tick.
- A diary keeps its last 20 entries: getting a body, giving one up or losing it, and a break of the
  player's piece if they had their body both before and after that tick. A week that ends with no
  body adds none. A body that withers just as the week ends is entered as withered.
- In a game saved before there were diaries, a player with no body counts as never having had one.
  They still finish their wait.
- A bud is held back in a tick if its instincts would have budded and it had the food and the room,
  but its player's orders or reflexes left it resting. It counts those ticks, in a row or not, up to
  300. Only a birth clears the count. A tick that holds it back and leaves the count at 300 takes it
  from its player, even one who has just come.
- Only a bud's own player is shown its count. News warns them at 240, or as soon as they take the
  bud, sign in or turn news on with the count that high. A player who lost a bud that way is told why
  on each connection, until they take another body.
- `inhabit` is refused to a player who has a body, and for 20 ticks from the tick that `sea` shows
  when they first have none, however they lost it. A newcomer doesn't wait. Both refusals come before
  any about the body that was asked for, even if the words name no body at all.
- `inhabit KIND` gives the free body of that kind nearest the head that isn't hungry. If they all are, it
  goes by the fewest ticks of starving, then the most food, and then nearest the head.
- A bud is "growing" if it budded in the last tick, even if that ended in a birth. Any other with a
  part-grown body is "paused".
- Anyone can chart any piece as it is now, but a chart never shows a signal or a predator.
- Swimming isn't a signal: all of a piece's bodies feel it at once.
- Broken pieces don't rejoin.
- A body is hungry below 20% food, and fed from 50%. Living costs 0.2% a tick, a stroke 0.8%, a sting
  2% and a tick of budding 3%. One prey gives 10%. A body that can't pay for an action, or can't
  do it, rests and isn't charged, and `look` says why.
- A stinger that senses no predator can't sting, by order or by reflex, and an order goes on running.
  `look` gives being tangled or too weak before that.
- `feed head` and `feed tail` hand up to 10% to the neighbor on that side, on top of the tick's seep,
  which they don't change. They need no prey and cost nothing more, and no instinct uses them. With
  nobody on that side, or no more food than living costs, the digester rests.
- A gift is only as much as is safe whatever the bodies beyond the two hold.
  It goes by the food that the two have after their own work and living, and before the seep. It's
  no more than the digester has, nor than the seep would leave it if its other neighbor were empty. It's
  no more than the seep would leave room for if the body beyond the neighbor were full. If that body is
  a digester, feeding or not, the gift and the seep beside it fill at most half of the neighbor's room.
  So it's always the whole 10% if the digester has from 30% to 80%, and the neighbor at most 80%.
- A gift crosses with the seep. So a body that's born between a bud and a digester gets what was meant
  for the bud, and a body that withers in that tick takes its gift with it.
- A digester keeps 4 prey, and a body carries at most 9. Any more, or any that passes the head, is
  lost.
- A plain `bud` makes a swimmer, three stingers and a digester in turn, and never another bud.
  A birth of a named kind uses up one of those turns.
- A withered body takes what it held with it, and the stem closes up without breaking.
- A predator comes about every 120 ticks to a piece of 10 bodies or more. A tangled stinger can't
  sting it. After a bite, the head's end keeps the piece's number and its momentum.
- A bite comes after that tick's step, so what was crossing the bitten link has just got across.
- The colony stays between 200 m and 1,200 m. The swarm goes from 500 m to 800 m and back in 2,400
  ticks.
- The main stem is the longest piece that has all four kinds of body. If there's none, a larva of 13
  hatches. Any other piece drifts off after 150 ticks with no player in it.
- Unless they name a piece, `inhabit` means the main stem, and `chart` the player's own piece, if
  they have one. With no main stem, the longest piece stands in. Places shift as bodies are born.
- The sea holds 1,000 bodies in all. When it's full, buds rest, and a larva waits for room for all
  13. The last places go to the oldest piece, and in it to the buds nearest the head.
- No time passes while the server is down, or can't save. While it can't save, a player who has a
  body or follows can't sign in.
- There's room for 100,000 names. A lost key can't be replaced, even if it was the reply to `join`
  that was lost. If the server can't confirm a join, it gives the key anyway.
- Before signing in, a wrong key, a line that isn't a command or five silent minutes ends the
  connection. A line over 256 bytes always does.
- After a burst of 50 lines, a connection is slowed to 10 a second.
- An IPv6 /48 counts as one address. If dozens of an address's connections are being refused at once,
  the rest are reset without a `bye:`.
