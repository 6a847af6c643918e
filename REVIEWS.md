# Reviews

## 2027-01-08, after feeding was added
No bug found.

### What was tried
On the built server, unless it says otherwise:
- Odd lines: capitals, tabs, CRLF, bad UTF-8, huge and signed numbers, lines of 256 and 257 bytes, a
  line typed a byte at a time across ticks, and `feed` in its right and wrong forms.
- 40 players giving random commands for 28,000 ticks, with the server killed five times. No tick
  failed, no chart showed a player twice, and no diary showed two bodies at once or a skipped wait.
- A whole week of ticks, with four followers away. Each lost their body and stopped following as the
  week ended. Memory stayed under 8 MB, and the data folder under 6 MB.
- Games saved by the builds from before feeding, following and waits. Each opened and showed the same.
- A second server on the same folder, directly and through a link, and the folder moved or replaced in
  use. Each saved file cut short, emptied, removed or with a bit flipped. The server refused, or lost
  nothing, but for the last case below.
- A bud held back to 300, 1,024 connections in 256 MB, and both scripts in slow/.
- In a test that isn't committed: gifts near empty and full, at a birth and at a withering.

### For the owner to decide
All but the last two are named in NOTES.md or README.md.
1. **A gift can be well under 10% with food and room to spare.** Take a digester, a resting bud and a
   digester, as every larva has, with 100%, 70% and 50%. The first says `feed tail 1`, and hands over
   5.1%: the bud ends with 78.3% instead of 73.2%. With a swimmer, a digester and a swimmer at 90%, 10%
   and 0%, it hands over 3.4% and ends with 29.8% itself. `look` says only "Next you will feed tail".
   This is the open question in NOTES.md, and it isn't confined to a neighbor that's nearly full.
2. **A gift can be wasted.** A digester at 60% feeds a stinger on its 30th tick of starving. The stinger
   withers all the same, and takes the gift and the seep with it. The digester is left with 29.9%.
3. **One player can stop a colony from growing.** The larva's first digester says `always signal hungry`.
   After 348 ticks the colony still had 13 bodies, with its bud at 90% and not held back.
4. **One person can take every body.** 13 names from one address, well within the 30 an hour, took the
   whole larva and disconnected. A newcomer can't have one until a body is born or comes free.
5. **Following can cost a living body and give none back.** If two followers are stranded and one body is
   open, both give theirs up and one is placed. The project's own test of this expects it.
6. **A player who only watches counts as away.** The four followers above stayed connected all week,
   and one of them asked for `sea` every two minutes.
7. **While the server can't save, a player who has a body can't sign in,** even to look.
8. **A sting with no predator near costs 2%,** and `look` says "Next you will sting". NOTES.md says that a
   body that can't do an action rests and isn't charged. Is a sting at nothing one that's done?
9. **A saved game that's cut short after a crash opens at an earlier tick.** With half of state.1 gone
   after a kill, a confirmed name and reflex were lost, and the log said only that it had removed an
   incomplete line. After a clean stop, the same cut is refused with exit code 4. This is the store's way.
