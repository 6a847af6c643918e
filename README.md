# The Longest Animal

The Longest Animal is a game for many players, who together are one deep-sea colony. Each player
controls one body on its stem. A body can only swim, sting, digest or bud, and food and signals creep
along the stem at one body a tick. So it takes teamwork to fish, to escape a predator and to grow.

The aim is to grow the longest animal that you can. Left to its instincts, the colony stays a few dozen
bodies long. A crew that works together can grow it to hundreds.

## A first game
Build the server and start it. With `--tick 1h`, a tick takes an hour, so the sea holds still while you
look around.

    stet build
    tmp/main --listen 127.0.0.1:7000 --data data --tick 1h

In another terminal, connect with any line-by-line client, such as `nc 127.0.0.1 7000`, and type these
lines:

    join ann
    inhabit stinger
    look
    when predator sting
    signal rise 3
    chart

In a new game, this is all that the server says, except that your key will be different:

    THE LONGEST ANIMAL
    Far below the light, a colony is growing, and it needs a crew.
    New here: join NAME    Coming back: login NAME KEY    Also: help
    ok: Welcome, ann. Keep this line, to come back with: login ann 473cc0fbe056374a222a942e2c95a22b
    ~ You have no body. Try: chart, inhabit swimmer|stinger|digester|bud
    ok: You are the stinger at place 6 of piece 1.
    ~ You fish, fight and scent the swarm. Try: look, spread, furl, sting, signal rise
    You are the stinger at place 6 of 13, in piece 1.
        3  digester  food  80%
        4  bud       food  80%
        5  digester  food  80%
    >   6  stinger   food  80%, furled  (ann)
        7  stinger   food  80%, furled
        8  stinger   food  80%, furled
        9  swimmer   food  80%
    The colony is hanging still at 500 m, in water that glitters with prey.
    You scent the heart of the swarm all around you.
    Spread within reach: 0 of 5. You have caught 0.
    Next you will spread.
    ok: Your first reflex is now: when predator sting
    ok: You will signal rise for 3 ticks.
    Piece 1: 13 bodies at 500 m.

      place  1         6         11
      crew             @
      stem   W-W-D-B-D-S-S-S-W-D-S-S-S

      food   8 8 8 8 8 8 8 8 8 8 8 8 8

    W swimmer  S stinger  D digester  B bud  @ you  * another player
    | spread   & tangled  + growing   food from 0 to 9
    Crew: ann at 6
    Hungry: nowhere
    Tangled: nowhere
    Growing: nowhere

A line that begins with `~` is news from your body, one that begins with `no:` is a refusal, and `bye:`
ends the connection. To set the sea moving, stop the server and start it again without `--tick`. Then
connect, and send the `login` line that you were given.

## How to play
`help` lists the commands, and `help rules` explains the game. NOTES.md has the finer rules.

**Each kind of body has one job.** Stingers spread their tentacles to catch prey, sting predators, and
scent the swarm. Swimmers move the colony up and down. Digesters turn prey into food, and buds use food
to grow new bodies. Any body can send a signal, which is how a stinger tells the swimmers where to go. A
predator that's neither escaped nor driven off bites the stem in two.

**You steer by orders and reflexes.** An order, such as `signal rise 3`, lasts for a few ticks. A
reflex, such as `when predator sting`, stays, and acts for you even while you're away. Your reflexes
outlive your body, in a list for each kind. Any body that you get starts with your list for its kind,
and no orders. A body with no player acts on instinct.

**A digester can feed a neighbor** instead of digesting, by `feed head` or `feed tail`, though no
instinct does. That hands 10% food to the body on that side, on top of what seeps. It may hand over less
when it has under 30%, or when either of them has over 80%.

**You can change bodies, or lose one.** To change, you `leave` and then wait 20 ticks, as you do after
losing a body. You lose yours if it starves and withers, if you're away for a week, or if it's a bud
that you hold back from budding for 300 ticks.

**Before you go away, say `follow on`.** If your body then withers, or spends 100 ticks off the main
stem, you're moved to a free one of its kind on the main stem when there's one to spare. That lasts
until you've been away for a week. When you come back, `diary` says what happened.

These rules don't stop every trick. Changing bodies still outruns a signal that has more than 20 bodies
to cross, and one person can use several names. A bud's neighbor may keep signaling "hungry". The bud
then rests by instinct, so it isn't held back, and it grows nothing until someone takes it and tells it
to bud, or signals "grow".

## Running a server
The game is saved in the `--data` folder, and goes on while the server runs, with or without players.
`--tick` sets the pause between ticks, from 10ms to 1h, and is 2s by default. `--joins-per-hour` sets
how many new players may come from one address, and is 30 by default. The server exits with code 2 if an
option is bad, 3 if another server has the folder, and 4 if the saved game is damaged. The connection is
plain TCP, so whoever can read it can read a key.

The server's memory is what `STET_MEMORY` says, or else the machine's. 32 MB holds all 100,000 names,
and 16 MB may not. If memory runs out, ticks fail. The server lets in four connections for each MB, so a
player in each of 1,000 bodies takes 256 MB.

An address's share is just under half of those connections, whether it's on the Internet, a private
network or the server's own machine. It may go past its share only while more than a quarter of them are
free, so it never has more than three quarters. With 32 MB, the share is 63 of 128, and an address that
has the server to itself gets 96. Its further connections are told that the server is full, and nobody
is dropped to make room for anyone. Several addresses together can still fill the server.

## What's proved
`stet prove` proves everything in this list, for every input. The first four are proved of the whole
tick that the server saves, whatever is born, withers or breaks in it, and nothing but a tick changes
the sea.

- **One step at a time.** In a tick, each body works alone, buds give birth, and then what's on the stem
  moves exactly one step. So a body ends up with no signal, prey or food but what it or its two
  neighbors held, caught, digested or started. What it senses doesn't depend on what another body holds.
- **Nothing is made or lost on the way.** What one body gives in the step, its neighbor gets, and every
  signal moves exactly one body, or ends with the stem. Prey is lost only at the head or at a body
  that's full. A withered body takes what it holds with it.
- **Specialties.** A piece gains no more momentum than a stroke from each of its swimmers, and stays put
  if it has neither swimmers nor momentum. Only a stinger has a tentacle out, catches prey or stings,
  only a digester turns prey into food, and only a bud gives birth. Food comes only from prey, or with a
  larva.
- **Breaks.** A bite falls only behind the body that a predator circled. It leaves two pieces, neither
  empty, that hold exactly the old one's bodies, in order and unchanged. What a piece's bodies hold
  after a tick comes from one old piece alone, or is a new larva's. Starting from a new sea, no body is
  ever in two places, and no two pieces have one number. A body leaves the sea only by starving, or with
  no player in it, by drifting off.
- **Work.** As it works, a body makes only the signal, gift, stroke, sting or birth that its own orders
  and reflexes pick. A living bud keeps its growth until its newborn goes on the stem.
- **Stinging.** A stinger pays for more than living only if it senses a predator, and the predator is
  stung exactly once for each stinger that pays.
- **Feeding.** No body loses more food to the stem than seeps out of it, unless it's a digester whose
  own orders and reflexes have it feed. In a piece where nobody feeds, food only seeps. A gift moves up
  to 10% to the neighbor that's there after the tick's births, and changes nothing else in that step.
  It's the whole 10% if, after their own work and living, the digester has from 30% to 80% and the
  neighbor at most 80%. Its size depends on nothing that's held beyond the two, and no body passes on
  food that's only now reaching it.
- **Your body is yours.** A command changes nobody else's body, orders, reflexes, wait, following, week
  or diary. A line signs a connection in only if it takes a new name, or gives that name's key. The
  connection then acts, looks and gets news in that name alone, and a name keeps its key.
- **Losing a body.** No command but `leave` gives a body up. A tick turns you out of a living body only
  after a week's absence, if you follow and are stranded, or if you've just held your bud back and its
  count is 300. A tick adds to that count only if the bud had the food, its instincts would have budded,
  and your orders and reflexes didn't. Only a birth clears the count.
- **Changing bodies.** Whatever ends your time in a body starts your wait, and you get no body until 20
  ticks later. If `inhabit KIND` picks a body, it's the free one of that kind nearest its piece's head
  that isn't hungry. If all are hungry, it's the one that has starved for the fewest ticks, then the
  best fed, and then the nearest the head.
- **Following.** Only your own `follow on` makes you follow. It costs you a living body only once 100
  ticks in a row have ended with you following in it off the main stem. A tick gives a body only to a
  follower, and only one that nobody has any longer. It never stretches your week, and leaves nobody
  with a body, or following, after a week away.
- **Reflexes.** A tick changes neither the reflexes nor the orders in your body, and nobody else's stand
  in for them. It puts nothing in your list for a kind but the reflexes that your own body of that kind
  had. A body that it places you in starts with your list and no orders.
- **Diaries.** Your diary is shown only to a connection that has your name. What's shown depends on no
  other diary, and nor does the count of witherings that news takes from it.
- **Keys.** Nothing that a player is shown of the game, and no reply to a command or refusal of one,
  depends on anyone's key. Checking a key tells only whether the guess was right.
- **Warnings travel by nerve.** `sea`, `chart`, `look` and `reflexes`, and their refusals, depend on no
  signal outside your own body, and on no predator more than three bodies from it.

The proofs take the store's word for what it keeps. They say nothing of how long a reply takes, or of a
call that panics, which saves nothing. They don't show that a key is hard to guess, which rests on its
being 16 random bytes. Nor do they keep pieces from sharing the sea's room for births, or hide what a
warning makes bodies do, such as furl, swim or spend food on a sting.

## What's checked as it runs
The server tests each change, and doesn't save one that would:
- put a body in two places, give two pieces one number, or leave a body in no piece when it could
  neither wither nor drift off
- change the sea without moving it on by exactly one tick
- give a player two bodies, or let a command put one player in another's place
- let a player touch another's body, orders, reflexes, wait, following or diary
- end a player's time in a body without starting their wait, or give them a body during it
- let a tick rewrite a player's orders or reflexes, or turn them out of a living body before their week
  is up, unless they're stranded or it's a bud that they've just held back to 300
- let a tick give a body to someone who doesn't follow, make a player follow, or stretch their week
- alter or lose a player's reflexes between two bodies, or start a body with an order
- replace or remove a name's key

## What's only tested
Everything else is only tested, by `stet test --scripts`. The proofs mostly say what can't happen, so
it's the tests that show that the right thing does. In particular, none of this is proved:

- **Commands.** Each line is read as the right command, and charts, news, `look` and refusals say the
  right things. Players who race for a name or a body can't both get it. Confirmed commands survive
  crashes and power failures.
- **Work.** Orders and reflexes pick the right thing, and each kind can do its own work, at the right
  cost. A body spreads, furls and digests only when they say so. A swimmer, digester or bud isn't
  charged for what it couldn't do. A newborn is of the kind that was picked. Strokes move a piece the
  right way, at the right speed. Merely holding something can't move the colony or draw a predator.
- **Breaks and stinging.** A predator comes, gives up and bites when it should, and a stinger does sting
  when it can. The main stem never drifts off, and a larva hatches when it should.
- **Feeding.** A gift of under 10% is as large as is safe. A feeding digester doesn't also digest, no
  instinct feeds, and colonies in which nobody feeds live as they did before there was feeding.
- **Signing in.** A connection starts signed out, and has no other way in. `login` leaves your own body
  and following as they were. `join` sends a key just once, nothing else in signing in gives it away,
  and only its hash is saved.
- **Losing a body.** Every tick of holding a bud back is counted unless the sea is full, and you then do
  lose the bud. Signing in or giving a command starts your week afresh.
- **Changing bodies.** You can have a body once your wait is over. `inhabit KIND` looks in the right
  piece, finds a body whenever one is free, and gives you the one that it picked.
- **Following.** A follower does give up a body and is placed, in an open body and in their turn. The
  right things turn following off.
- **Diaries and warnings.** A diary has the right entries, and news tells of each withering in it once,
  and of no other. No diary, news or reply to a command gives away a signal or a predator.
- **Connections.** One address can't keep others out, and strangers who never read can't stop the game.
  The tests use only local addresses, so for the other kinds we take the listener's word.

## How fast it is
These were measured on a machine with four cores, which also ran the clients. Each script takes a minute
or two.

`slow/full_sea.py tmp/main 7001` has bots fill the sea. With its 1,000 bodies and about as many players,
a tick took 3 to 15 ms over five runs, whether or not the digesters were feeding, and the server took up
to 27 MB. It varies with how many bots have joined by then. On the owner's machine, a tick took 16 to 20
ms.

`slow/all_following.py tmp/main 7001` has all 100,000 names follow and wait for a body. Ticks kept the
pace of an empty game, and the server took 30 MB. A tick does pay for each week that ends in it. In a
build with a shorter week, the tick that ended all 100,000 at once took 0.55 s, and the server 70 MB.

## The code
These modules are in src/:
- **body**, **stem**, **helm**, **water**, **predator**, **piece** and **sea** are the simulation.
  Nothing in them waits or reads a clock.
- **state**, **crew** and **diary** are what's saved. Only a tick changes the sea, and **commands**
  change only the crew. **following** is the part of the crew that moves followers, and **checks** is
  the part that tests a change before it's saved.
- **protocol** and **phrases** read a player's lines. **look**, **chart**, **news**, **help** and
  **refusal** have what they're told, and **view** is how a connection gets at the first three.
- **talk** handles a connection, and **main** starts the listener and the ticks.
- **turn** and **tick** say what a piece's turn and the sea's tick may do, **promises** what may happen
  to the crew, and **secrets** what a player may not learn. They're only for proofs.

A module's tests are in the .tests file of its name, and these are the others:
- **buds**, **feeding** and **stinging** test those rules as a player meets them.
- **main** runs the whole server on a simulated network and disk, with races and failures.
- **model** compares random games with a plain version of the crew's rules, and **tick** tests generated
  seas without the proofs' definitions. Like the proofs and the checks, they repeat the code and its
  numbers on purpose, so keep them apart from it.
- **fixtures** makes pieces and seas, and **game** plays commands and ticks without a server.

The scripts in test/ run the built server with a crowd, with every name taken, under floods, with bad
options, and through the first game above. They and the scripts in slow/ start it and talk to it by
test/harness.py.
