// What the server says to a newcomer.

pub const welcome = """
  THE LONGEST ANIMAL
  Far below the light, a colony is growing, and it needs a crew.
  New here: join NAME    Coming back: login NAME KEY    Also: help
  """

pub const commands = """
  Be one body of a siphonophore, and help it grow as long as it can. For how: help rules
    join NAME, login NAME KEY, quit
    sea                     list the pieces of the colony
    chart [PIECE]           where it's hungry, tangled or growing, and who lives where
    inhabit KIND [PIECE]    become a free swimmer, stinger, digester or bud
    inhabit PLACE [PIECE]   become the body at that place on the chart
    leave                   give your body up, which you must do 20 ticks before your next
    follow on, follow off   whether you're kept on the main stem; follow alone shows which
    look                    see your surroundings
    diary                   the last 20 things that happened to you, even while you were away
    news on, news off       whether you're told of changes, in lines that begin with ~
  Orders last 10 ticks, or add a number up to 60. To end them: stop
    swimmer    swim up, swim down
    stinger    spread, furl, sting
    digester   digest, feed head, feed tail
    bud        bud, bud KIND (if you hold it back for 300 ticks, you lose it)
    anyone     rest, signal alarm|rise|sink|spread|furl|hungry|grow|hello
  Reflexes act whenever you have no order, even while you're away. The newest wins.
  You have a list of them for each kind, which comes with you to your next body of that kind.
    when CUE ORDER          as in: when heard alarm swim up
    always ORDER
    reflexes, forget NUMBER, forget all, instincts
    The cues: hungry, fed, tangled, moving, predator, prey above, prey below, heard SIGNAL
  """

pub const rules = """
  Everything on the stem travels one body a tick: prey, food and signals.
  FISHING  Spread tentacles catch prey, more so side by side and in the heart of the swarm,
           which slowly sinks and rises. Only stingers can scent it. A catch is handed toward
           the head until a digester has room, and food seeps out from there.
  FEEDING  Instead of digesting, a digester can feed head or feed tail. That hands 10% food to its
           neighbor on that side, on top of what seeps, and needs no prey. It hands over less if
           it's low on food, or if the neighbor is nearly full or could be filled from beyond.
  SWIMMING The longer the colony, the more strokes it takes to move. Any tentacle that's out
           gets tangled, and takes 8 ticks of furling to free. So signal furl first.
  DANGER   A predator circles for 20 ticks, and is sensed only within 3 bodies. Flee 30 m,
           or sting it 24 times, which takes two. Otherwise it bites the stem in two.
           A stinger that senses no predator can't sting, so it rests and isn't charged.
  GROWING  A bud makes a body behind itself in 10 ticks, for 30% of its food. A body with no
           food withers in 30 ticks. A broken piece drifts off unless someone lives in it.
  BUDS     A bud is held back when it could bud, and would by instinct, but you have it rest.
           It counts those ticks, in a row or not, whoever its player is, and only a birth clears
           the count. Hold it back to 300, or once it's there, and you lose it. A bud that budded
           in the last tick is growing, and any other with a part-grown body is paused.
  INHABIT  If you name a kind, you get the free body of that kind nearest the head that isn't
           hungry (under 20% food). If they all are, you get the one that has been starving for
           the fewest ticks, then the one with the most food, and then the one nearest the head.
  MOVING   To change bodies, leave yours first. After you leave or lose a body, you must wait
           20 ticks to inhabit any, even the same one. Meanwhile you have sea and chart.
  AWAY     Your reflexes outlive your body, but your orders don't. You have a list for each kind,
           which begins as its instincts, and you can change only the one that you're using.
           Your diary has each body that you got, gave up or lost, and why, and each break of
           your piece. Only you can read it. After a week (302,400 ticks) without signing in or
           giving a command, you lose your body. Commands that only look don't count.
  FOLLOW   Say follow on to be kept on the main stem. A body is open to you if it's free, on the
           main stem and of the kind that you have or last had, unless it's the only free body
           there, which is left for inhabit. Nothing is open if there's no main stem, or you've
           never had a body. Once 100 ticks in a row have ended with you following off the main
           stem, you're stranded, and give your body up as soon as one is open. That reserves
           nothing, and the usual wait begins. With no body and your wait over, you're placed in
           the open body nearest the head. Whoever has been longest without one goes first, and
           ties go by name. You can still inhabit. Following is off at first, and is turned off by
           leave, by losing a held-back bud, and by a week's absence, with a body or without.
           Signing in, follow on and follow off start your week afresh, but being placed doesn't.
  Bodies with no player act on instinct. They all call at once, overshoot the swarm and
  never sting, so the colony stays short. A crew can do much better.
  """
