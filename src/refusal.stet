// Why a command was refused, in the words that the player is given.
import ./phrases

pub table Refusal       | message: Str {
  unknown_command       | "That isn't a command. Try: help"
  bad_name              | "A name is 1 to 16 letters and digits, and begins with a letter."
  bad_login             | "To come back, send the line that you were given: login NAME KEY"
  name_taken            | "That name is taken. If it's yours: login NAME KEY"
  crew_full             | "There's no room for more players."
  signed_in             | "You're signed in already."
  wrong_key             | "That name and key don't match."
  not_your_specialty    | "Your body can't do that. To ask the bodies that can, send a signal."
  too_many_reflexes     | "Your body can't hold another reflex. Make room with: forget NUMBER"
  no_such_reflex        | "No reflex has that number. See: reflexes"
  no_such_piece         | "There's no such piece. See: sea"
  not_signed_in         | "Sign in first, with: join NAME, or login NAME KEY"
  no_body               | "You have no body. See the chart, and then: inhabit KIND, or inhabit PLACE"
  has_body              | "You have a body, so leave it first. A wait of 20 ticks follows."
  must_wait(ticks: Int) | "You must wait before you inhabit a body."
  body_taken            | "That body is taken."
  none_free             | "No body of that kind is free. A bud could grow one."
  no_such_place         | "Name a place from the chart, or a kind: swimmer, stinger, digester or bud."
  bad_action            | "The actions are: swim up, swim down, spread, furl, sting, digest, feed head, feed tail, bud [KIND], rest."
  bad_signal            | "The signals are: alarm, rise, sink, spread, furl, hungry, grow, hello."
  bad_cue               | "The cues are: hungry, fed, tangled, moving, predator, prey above|below, heard SIGNAL."
  bad_ticks             | "An order lasts from 1 to 60 ticks."
  timed_reflex          | "A reflex lasts as long as its cue, so it takes no number of ticks."
  bad_news              | "Say which: news on, or news off"
  bad_follow            | "Say which: follow on, or follow off. To see which it is: follow"
  too_many_joins        | "Too many players have joined from your address. Try again later."
}

pub fn Refusal.words(self) -> Text {
  if self is :must_wait(ticks) { "{@message} {phrases.of_ticks(ticks)} left." } else { @message }
}
