# Reviews
Each describes the game as it was then. The owner has since settled cases 1 and 8 of the first, and 2, 3,
4 and 6 of the second. NOTES.md and README.md have today's rules.

## 2027-01-08, after feeding was added
No bug found.

### What was tried
On the built server, unless it says otherwise:
- Odd lines: capitals, tabs, CRLF, bad UTF-8, huge and signed numbers, lines of 256 and 257 bytes, a
  line typed a byte at a time across ticks, and `feed` in its right and wrong forms.
- 40 players giving random commands for 28,000 ticks, with the server killed five times. No tick
  failed, no chart showed a player twice, and no diary showed two bodies at once or a skipped wait.
- A whole week of ticks, with four followers away. Each lost their body and stopped following as the
  week ended. Memory stayed under 8 MB, and the data folder under 6 MB.
- Games saved by the builds from before feeding, following and waits. Each opened and showed the same.
- A second server on the same folder, directly and through a link, and the folder moved or replaced in
  use. Each saved file cut short, emptied, removed or with a bit flipped. The server refused, or lost
  nothing, but for the last case below.
- A bud held back to 300, 1,024 connections in 256 MB, and both scripts in slow/.
- In a test that isn't committed: gifts near empty and full, at a birth and at a withering.

### For the owner to decide
All but the last two are named in NOTES.md or README.md.
1. **A gift can be well under 10% with food and room to spare.** Take a digester, a resting bud and a
   digester, as every larva has, with 100%, 70% and 50%. The first says `feed tail 1`, and hands over
   5.1%: the bud ends with 78.3% instead of 73.2%. With a swimmer, a digester and a swimmer at 90%, 10%
   and 0%, it hands over 3.4% and ends with 29.8% itself. `look` says only "Next you will feed tail".
   This is the open question in NOTES.md, and it isn't confined to a neighbor that's nearly full.
2. **A gift can be wasted.** A digester at 60% feeds a stinger on its 30th tick of starving. The stinger
   withers all the same, and takes the gift and the seep with it. The digester is left with 29.9%.
3. **One player can stop a colony from growing.** The larva's first digester says `always signal hungry`.
   After 348 ticks the colony still had 13 bodies, with its bud at 90% and not held back.
4. **One person can take every body.** 13 names from one address, well within the 30 an hour, took the
   whole larva and disconnected. A newcomer can't have one until a body is born or comes free.
5. **Following can cost a living body and give none back.** If two followers are stranded and one body is
   open, both give theirs up and one is placed. The project's own test of this expects it.
6. **A player who only watches counts as away.** The four followers above stayed connected all week,
   and one of them asked for `sea` every two minutes.
7. **While the server can't save, a player who has a body can't sign in,** even to look.
8. **A sting with no predator near costs 2%,** and `look` says "Next you will sting". NOTES.md says that a
   body that can't do an action rests and isn't charged. Is a sting at nothing one that's done?
9. **A saved game that's cut short after a crash opens at an earlier tick.** With half of state.1 gone
   after a kill, a confirmed name and reflex were lost, and the log said only that it had removed an
   incomplete line. After a clean stop, the same cut is refused with exit code 4. This is the store's way.

## 2027-01-08, a second look, where the review above didn't go
No bug found. Its nine cases still stand.

### What was tried
All on the built server:
- 24 players for about 6,900 ticks, with each one's `look` compared at every tick with their news, their
  neighbors' `look`, the chart and, at a break, their diary. Signals moved one body a tick. The only
  mismatches that I found were on a second connection, as in case 4.
- Connections half closed or reset in the middle of a line, junk sent after `join` or `quit`, HTTP and
  telnet openings, and five real minutes of silence. No part of a line was run, and no key was lost.
- 1,000 connections of one name flooding commands or charts, all 100,000 names following in 32 MB with
  strangers who never read, and a limit of 64 open files. Ticks kept their pace.
- Writes that really failed and then worked again, SIGINT and SIGHUP, and 25 copies of the data folder
  taken in play. Nothing confirmed was lost.
- Games from the builds before waits, following and feeding, played on for 2,000 ticks with followers.
  Each old build then refused the game with exit code 4, and this one still opened it.
- Followers who tie by name across a kill, the limit on joins, bad options, and 25,000 ticks of instinct
  alone, in which the main stem's median was 37 bodies.

### For the owner to decide
1. **A server that runs out of memory stops the game, and can cost a newcomer their name.** With
   `STET_MEMORY=16M`, joins each followed by `follow on` filled it at about 54,000 names. Ticks failed, and
   a seated player was cut off with no `bye:`. Of 500 joins that got no reply, two had been saved, so nobody
   has those names' keys. A restart got the game going again. The log warns that 16 MB is small, and 32 MB
   held all 100,000, but README.md sizes memory by connections alone.
2. **One name can keep everyone else out.** In 32 MB, one player signed in on all 126 free connections,
   and 60 newcomers from other addresses got "bye: The server is full." A silent player is never dropped,
   and nor is a stranger who sends a blank line now and then. This was on loopback. By the listener's
   documentation, a private address can do the same, and an Internet address can take half.
3. **`inhabit KIND` may pick a body that's about to wither.** `inhabit swimmer 1` at tick 380 gave one
   with a tick to live. The player lost it at 381, and then had to wait 20 ticks.
4. **A player's other connections hear of a command only at the next tick.** In case 3, the player's
   second connection was told nothing of the body or of its loss. The player who had left that body at
   380 was told on theirs, "Your body has starved and withered away." Both diaries were right.
5. **A player who leaves a line half sent for five minutes is dropped,** with "You were silent for too
   long." NOTES.md gives that limit only for someone who hasn't signed in.
6. **In a game saved before diaries, `follow on` can be accepted and do nothing.** A player who had left
   a swimmer was told "Following is on.", and still had no body 2,000 ticks later. NOTES.md has the rule,
   but nothing tells them that they have to `inhabit` once first.
