# The Longest Animal

A deep-sea colony, crewed by players who each control one body of it. A body can only swim, sting,
digest or bud, and food and signals creep along the stem at one body a tick. Left to its instincts,
the colony stays a few dozen bodies long. A crew that works together can grow it to hundreds.

    stet build
    tmp/main --listen 127.0.0.1:7000 --data data

The game is saved in the `--data` folder, and goes on while the server runs, with or without
players. `--tick` sets its speed (2s by default), and `--joins-per-hour` how many new players may
come from one address (30). The connection is plain TCP, so whoever can read it can read a key.
The server lets in four connections for each MB of its memory (`STET_MEMORY`, or else the machine's),
so a player in each of 1,000 bodies takes 256 MB. 32 MB holds all 100,000 names, and 16 MB may not. If
memory runs out, ticks fail.

An address's share is just under half of those connections, whether it's on the Internet, a private
network or the server's own machine. It may go past its share only while more than a quarter of them
are free, so it never has more than three quarters. With 32 MB, the share is 63 of 128, and an address
that has the server to itself gets 96. Its further connections are told that the server is full, and
nobody is dropped to make room for anyone. Several addresses together can still fill the server.

## Playing
Connect with any line-by-line client, such as `nc 127.0.0.1 7000`, and try:

    join ann
    inhabit stinger
    look
    when predator sting
    signal rise 3
    chart

`join` gives you a key to come back with. `help` lists the commands, and `help rules` explains
fishing, feeding, swimming, predators, growth, changing bodies and following. A line that begins with
`~` is news from your body, one that begins with `no:` is a refusal, and `bye:` ends the connection. A
chart looks like this:

    Piece 1: 8 bodies at 500 m.

      place  1         6
      crew   *     @
      stem   W-D-B-S-S-S-W-D
                 + | &
      food   1 9 4 2 4 1 0 0

    W swimmer  S stinger  D digester  B bud  @ you  * another player
    | spread   & tangled  + growing   food from 0 to 9
    Crew: bo at 1, ann at 4
    Hungry: 1, 6-8
    Tangled: 5
    Growing: 3

A digester can `feed head` or `feed tail` instead of digesting, as in `when fed feed tail`. That hands
10% food to its neighbor on that side, on top of what seeps. It may hand over less when it has under 30%, or
when either of them has over 80%, since it leaves enough for whatever the bodies beyond them might take
or bring in that tick. NOTES.md has the amounts.

A player who holds a bud back from budding for 300 ticks loses it. To change bodies, you `leave` and
then wait 20 ticks, as you do after losing one. These rules have limits: a move still outruns a nerve
of more than 20 bodies, and one person can use several names. And a bud's neighbor may keep signaling
"hungry". The bud then rests by instinct, so it isn't held back, and grows nothing until someone takes
it and tells it to bud, or signals "grow".

Your reflexes outlive your body, in a list for each kind. Before you go away, say `follow on`. If your
body then withers, or spends 100 ticks off the main stem, you're moved to a free one of its kind on the
main stem when there's one to spare. That lasts until you've been away for a week. When you come back,
`diary` says what happened:

    Tick 200: The stem broke, and you are in piece 2, with 5 bodies.
    Tick 299: You gave up your stinger, since it was stranded off the main stem.
    Tick 319: You were placed in the stinger at place 6 of piece 1.

## What's proved
The first four rules are proved of the whole tick that the server saves, whatever is born, withers or
breaks in it. Nothing but a tick changes the sea.
- **One step at a time.** In a tick, each body works alone, buds give birth, and then what's on the
  stem moves exactly one step. So a body ends up with no signal, prey or nourishment but what it or its
  two neighbors held, caught, digested or started. What it senses doesn't depend on what another body
  holds. That merely holding something can't move the colony or draw a predator is only tested.
- **Nothing is made or lost on the way.** What one body gives in the step, its neighbor gets, and
  every signal moves exactly one body. Signals end at the ends of the stem. Prey is lost only at the
  head or at a body that's full. A withered body takes what it holds with it.
- **Specialties.** Whatever the bodies are told, a piece gains no more momentum than a stroke from
  each of its swimmers, and stays put if it has neither swimmers nor momentum. Only a stinger has a
  tentacle out, catches prey or stings, only a digester turns prey into nourishment, and only a bud
  gives birth. Nourishment comes only from prey, or with a larva. That each kind can do its own
  work, what that costs, and which way and how fast a piece moves, is only tested.
- **Breaks.** A bite leaves two pieces, neither empty, that hold exactly the bodies of the old one,
  in order and unchanged, and it falls only behind the body that a predator circled. What a piece's
  bodies hold after a tick comes from one old piece alone, or is a new larva's, so nothing passes
  across a break. Starting from a new sea, no body is ever in two places, and no two pieces have one
  number. A body leaves the sea only by starving, or with no player in it, by drifting off. That a
  predator comes, gives up and bites when it should, that the main stem never drifts off, and when a
  larva hatches, is only tested. Pieces do share the sea's room for births.
- **Work.** As it works, a body makes only the signal, gift, stroke, sting or birth that its own
  orders and reflexes pick. A living bud keeps its growth until its newborn goes on the stem. The rest is
  only tested: that they pick the right thing, that a body spreads, furls and digests only when they say
  so, that a swimmer, digester or bud isn't charged for what it couldn't do, what the piece then makes of
  each stroke, and that a newborn is of the kind that was picked.
- **No sting is wasted.** A stinger pays for more than living only if it senses a predator, and the
  predator is stung exactly once for each stinger that pays. That a stinger does sting when it can, that
  it costs 2%, and what `look` says of it, is only tested.
- **Feeding.** No body loses more food to the stem than seeps out of it, unless it's a digester whose
  own orders and reflexes have it feed. In a piece where nobody feeds, food only seeps. A gift leaves the
  neighbor with up to 10% more and the digester with that much less, and changes nothing else in that
  step, whoever else is feeding. It's the whole 10% if, after their own work and living, the digester has
  from 30% to 80% and the neighbor at most 80%. The neighbor is whoever is there after the tick's births,
  and may still wither in that tick. No body passes on food that's only now reaching it, and a gift's
  size depends on nothing that's held beyond the two. The rest is only tested: that a smaller gift is as
  large as is safe, that a feeding digester doesn't also digest, that no instinct feeds, and that
  colonies in which nobody feeds live as they did before in every other way.
- **My body is mine.** A player's command changes nobody else's body, orders, reflexes, following,
  week or diary. A line signs a connection in only if it takes a new name, or gives that name's key.
  The connection then acts, looks and gets news in that name alone, and a name keeps its key. That a
  connection starts signed out, and has no other way in, is only tested.
- **I don't lose it without cause.** No command but `leave` gives a body up. A tick turns a player
  out of a living body only after a week's absence, if they follow and are stranded, or if they've just
  held their bud back and its count is 300. A tick adds to that count only if the bud had the food, its
  instincts would have budded, and its player's orders and reflexes didn't. So keeping to the instincts
  never holds a bud back. Only a birth clears the count. That every such tick is counted unless
  the sea is full, that the player then does lose the bud, and that signing in or a command starts their
  week afresh, is only tested.
- **Following.** Only a player's own `follow on` makes them follow. Following costs them a living body
  only once 100 ticks in a row have ended with them following in it off the main stem. A tick gives a
  body only to a follower, and only one that nobody has any longer. A tick never stretches a player's
  week, and leaves nobody with a body, or following, after a week away. That a follower does give up and
  is placed, which bodies are open, who goes first, and what turns following off, is only tested.
- **My reflexes are mine.** A tick changes neither the reflexes nor the orders in a player's body. It
  puts nothing in their list for a kind but the reflexes that their own body of that kind had, and a
  body that it places them in starts with their list and no orders. Nobody else's orders or reflexes
  stand in for theirs. That the list is always saved, and that `inhabit` starts from it, is checked on
  every change.
- **My diary is mine.** A diary is shown only to a connection that has its player's name, and what's
  shown depends on no other diary. Nor does the count of witherings that news takes from it. What's
  written in it, that this gives away no signal or predator, and that news tells of each withering in it
  once, and of no other, is only tested.
- **Changing bodies takes time.** Whatever ends a player's time in a body starts their wait, and they
  get no body until 20 ticks later. Nobody else's command touches that wait. That they can then have
  one, and what the refusals say, is only tested.
- **A kind means its best free body.** The body that `inhabit KIND` picks is the free one of that kind
  nearest its piece's head that isn't hungry. If all are hungry, it's the least starved, then the best fed,
  and then the nearest the head. That it looks in the right piece, that it finds a body whenever one is
  free, and that the player then gets that body, is only tested.
- **Keys are secret.** Nothing that a player is shown of the game, and no reply to a command or refusal
  of one, depends on anyone's key. Checking a key tells only whether the guess was right. That `join`
  sends a key just once, that nothing else in signing in gives it away, and that only its hash is saved,
  is only tested. That a key is hard to guess isn't proved: it's 16 random bytes.
- **Warnings travel by nerve.** `sea`, `chart`, `look` and `reflexes`, and their refusals, depend on
  no signal outside the player's own body, and on no predator more than three bodies from it. For
  the news and the replies to commands, that's only tested. What a warning makes bodies do, such as
  furl, swim or spend food on a sting, is there for anyone to see.

These rules share some gaps. That each line is read as the right command is only tested. `login` is
proved to leave other players alone, but not to leave its own player's body and following as they were.
The proofs take the store's word for what it keeps. They say nothing of how long a reply takes, or of a
call that panics, which saves nothing.

## What's checked as it runs
A change isn't saved if it would:
- put a body in two places, give two pieces one number, or leave a body in no piece when it could
  neither wither nor drift off
- change the sea without moving it on by exactly one tick
- give a player two bodies, or let a command put one player in another's place
- let a player touch another's body, orders, reflexes, wait, following or diary
- end a player's time in a body without starting their wait, or give them a body during it
- let a tick rewrite a player's orders or reflexes, or turn them out of a living body before their
  week is up, unless they're stranded or it's a bud that they've just held back to 300
- let a tick give a body to someone who doesn't follow, make a player follow, or stretch their week
- alter or lose a player's reflexes between two bodies, or start a body with an order
- replace or remove a name's key

## What's only tested
Everything else. That includes how orders and reflexes choose, what the charts and the news say,
players who race for a name or a body, and that confirmed commands survive crashes and power
failures. Generated seas, full of births, deaths and bites, test the one-step rule again without the
proofs' definitions, and that the checks above allow a fair tick. Random games compare following,
reflexes and diaries with a plain version of their rules.
test/play.py runs the built server with 300 players, test/full_roster.py takes all of its 100,000
names, and test/deaf_crowd.py floods it with strangers who never read. test/one_address.py has one
address take all the connections that it can. It uses only local addresses, so for the other kinds we
take the listener's word.
`slow/full_sea.py tmp/main 7001` has bots fill the sea, which takes about a minute. With its 1,000
bodies and about as many players, a tick took 3 to 14 ms, whether or not the digesters were feeding,
and the server 25 MB.
`slow/all_following.py tmp/main 7001` has all 100,000 names follow and wait for a body, which takes
about as long. Ticks kept the pace of an empty game, and the server took 30 MB with two entries in each
diary. A tick does pay for each week that ends in it: with all 100,000 at once, that one took 0.45 s,
and the server 70 MB.

## The code
- **body**, **stem**, **helm**, **water**, **predator**, **piece** and **sea** are the simulation.
  Nothing in them waits or reads a clock.
- **state**, **crew** and **diary** are what's saved, and **following** is the part of the crew that
  moves followers. Only a tick changes the sea, and **commands** change only the crew.
- **protocol** and **phrases** read a player's lines. **look**, **chart**, **news**, **help** and
  **refusal** have what they're told, and **view** is how a connection gets at the first three.
- **talk** handles a connection, and **main** starts the listener and the ticks.
- **turn** and **tick** say what a piece's turn and the sea's tick may do, **promises** what may happen
  to the crew, and **secrets** what a player may not learn. They're only for proofs.
