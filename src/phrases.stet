// The words for actions, signals, reflexes and amounts. A player can type back any action, signal
// or reflex that they're shown.
import ./body { Heading, Kind, Side, Signal }
import ./helm { Cue, Reflex, Response }
import ./refusal { Refusal }

// Returns none if the words don't begin with a verb.
pub fn parse_response(words: [Str]) -> Response? fails Refusal {
  match words {
    ["rest"] => :perform(:rest)
    ["spread"] => :perform(:spread)
    ["furl"] => :perform(:furl)
    ["sting"] => :perform(:sting)
    ["digest"] => :perform(:digest)
    ["swim", way] => :perform(:swim(Heading.from_name(way) else fail Refusal.bad_action))
    ["feed", side] => :perform(:feed(Side.from_name(side) else fail Refusal.bad_action))
    ["bud"] => :perform(:bud(none))
    ["bud", kind] => :perform(:bud(Kind.from_name(kind) else fail Refusal.bad_action))
    ["signal", word] => :send(parse_signal(word))
    ["signal", ..] => fail Refusal.bad_signal
    ["rest" | "spread" | "furl" | "sting" | "digest" | "feed" | "swim" | "bud", ..] =>
      fail Refusal.bad_action
    else => none
  }
}

pub fn parse_reflex(words: [Str]) -> Reflex fails Refusal {
  (cue, size): (Cue, Size) = match words {
    ["always", ..] => (:always, 1)
    ["when", "hungry", ..] => (:hungry, 2)
    ["when", "fed", ..] => (:fed, 2)
    ["when", "tangled", ..] => (:tangled, 2)
    ["when", "moving", ..] => (:moving, 2)
    ["when", "predator", ..] => (:predator, 2)
    ["when", "prey", "above", ..] => (:prey_above, 3)
    ["when", "prey", "below", ..] => (:prey_below, 3)
    ["when", "heard", word, ..] => (:heard(parse_signal(word)), 3)
    else => fail Refusal.bad_cue
  }

  if words.last()?.to_int() is not none { fail Refusal.timed_reflex }
  Reflex { cue, response: parse_response(words[size..]) else fail Refusal.bad_action }
}

fn parse_signal(word: Str) -> Signal { Signal.from_name(word) else fail Refusal.bad_signal }

pub fn of_response(response: Response) -> Text {
  match response {
    :perform(:rest) => "rest"
    :perform(:spread) => "spread"
    :perform(:furl) => "furl"
    :perform(:sting) => "sting"
    :perform(:digest) => "digest"
    :perform(:swim(heading)) => "swim {heading.name}"
    :perform(:feed(side)) => "feed {side.name}"
    :perform(:bud(none)) => "bud"
    :perform(:bud(some(kind))) => "bud {kind.name}"
    :send(signal) => "signal {signal.name}"
  }
}

pub fn of_reflex(reflex: Reflex) -> Text {
  cue: Text = match reflex.cue {
    :always => "always"
    :hungry => "when hungry"
    :fed => "when fed"
    :tangled => "when tangled"
    :moving => "when moving"
    :predator => "when predator"
    :prey_above => "when prey above"
    :prey_below => "when prey below"
    :heard(signal) => "when heard {signal.name}"
  }

  "{cue} {of_response(reflex.response)}"
}

pub fn of_reflexes(reflexes: [Reflex]) -> Text {
  if reflexes.is_empty() { return "You have no reflexes." }
  var text = "Each tick you follow the first action that applies, and the first signal:"
  for at, reflex in reflexes { text.add("\n{"{at + 1}".pad_start(3)}. {of_reflex(reflex)}") }

  text
}

pub table of_following(is_on: Bool, has_kind: Bool) -> Str {
  false | _     => "Following is off."
  true  | true  => "Following is on."
  true  | false => "Following is on, but it can't place you until you inhabit a body once."
}

pub fn of_ticks(ticks: Int) -> Text { ticks.with_noun("tick", "ticks") }

pub fn of_bodies(bodies: Int) -> Text { bodies.with_noun("body", "bodies") }

test "a reflex reads back as it was shown" (reflex: Reflex) {
  shown = of_reflex(reflex)
  expect parse_reflex(shown.words().list()) == reflex
}
