# The Longest Animal

A deep-sea colony, crewed by players who each control one body of it. A body can only swim, sting,
digest or bud, and food and signals creep along the stem at one body a tick. Left to its instincts,
the colony stays a few dozen bodies long. A crew that works together can grow it to hundreds.

    stet build
    tmp/main --listen 127.0.0.1:7000 --data data

The game is saved in the `--data` folder, and goes on while the server runs, with or without
players. `--tick` sets its speed (2s by default), and `--joins-per-hour` how many new players may
come from one address (30). The connection is plain TCP, so whoever can read it can read a key.

## Playing
Connect with any line-by-line client, such as `nc 127.0.0.1 7000`, and try:

    join ann
    inhabit stinger
    look
    when predator sting
    signal rise 3
    chart

`join` gives you a key to come back with. `help` lists the commands, and `help rules` explains
fishing, swimming, predators and growth. A line that begins with `~` is news from your body, one that
begins with `no:` is a refusal, and `bye:` ends the connection. A chart looks like this:

    Piece 1: 8 bodies at 500 m.

      place  1         6
      crew   *     @
      stem   W-D-B-S-S-S-W-D
                 + | &
      food   1 9 4 2 4 1 0 0

    W swimmer  S stinger  D digester  B bud  @ you  * another player
    | spread   & tangled  + growing   food from 0 to 9
    Crew: bo at 1, ann at 4
    Hungry: 1, 6-8
    Tangled: 5
    Growing: 3

## What's proved
- **One step at a time.** After the stem's step, what a body holds depends only on what it and its
  two neighbors held before. Each signal moves exactly one body, and none comes in at either end.
  The step neither makes nor loses nourishment, and a piece's turn has at most one step. That a tick
  gives each piece one turn, and moves nothing else between bodies, is only tested.
- **Specialties.** Whatever action a body is given, only a swimmer makes a stroke, only a stinger
  stings or works a tentacle, only a digester turns prey into nourishment, and only a bud grows a
  body. No action makes nourishment except from prey. That each kind can do its own work, and that
  strokes, stings, catches and births come about in no other way, is only tested.
- **Breaks.** When a bite breaks the stem, it leaves two pieces, neither empty, that hold exactly
  the bodies of the old one, in order and unchanged. When and where a bite breaks it, that the sea
  then keeps both, and that nothing passes between them, is only tested.

## What's checked as it runs
A change isn't saved if it would put a body in two places, give a player two bodies, or put one
player in another's place.

## What's only tested
Everything else. That includes orders and reflexes, that no command touches another player's body,
signing in, the charts and the news, players who race for a name or a body, and that confirmed
commands survive crashes and power failures. test/play.py runs the built server with 300 players,
and test/full_roster.py takes all of its 100,000 names.
`slow/full_sea.py tmp/main 7001` has bots fill the sea, which takes about a minute. With its 1,000
bodies and about as many players, a tick took 3 to 13 ms, and the server 25 MB.

## The code
- **body**, **stem**, **helm**, **water**, **predator**, **piece** and **sea** are the simulation.
  Nothing in them waits or reads a clock.
- **state** and **crew** are what's saved. Only a tick changes the sea, and **commands** change only
  the crew.
- **protocol** and **phrases** read a player's lines. **look**, **chart**, **news**, **help** and
  **refusal** have what they're told.
- **talk** handles a connection, and **main** starts the listener and the ticks.
