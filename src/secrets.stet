// Proves that what a player is told gives away no key, and no warning that hasn't reached them.
// Nothing calls this code.
part of state

import ./body { Body, BodyId }
import ./commands
import ./news { Reporter }
import ./piece { Piece }
import ./protocol { Command, View }
import ./view

// All that can be asked of the saved state. `guess` is the test that `login` makes.
pub type Question =
  | view(View)
  | news(Reporter)
  | command(Command)
  | join(Name, key: Text)
  | guess(Name, key: Text)

type Answer = text(Text) | lines(List<Text>) | verdict(Bool) | refused(Refusal)

// Giving a name another key changes no answer and no refusal, unless that key was guessed.
pub fn key_is_hidden(
  edit state: State,
  asker: Str?,
  question: Question,
  owner: Name,
  other: Player,
) -> Bool fails nothing {
  claim result

  own = state.players.get(owner) else return true
  if question is :guess(name, key)
      and name == owner
      and [own.key_hash, other.key_hash].has(sha256.sha256(key)) {
    return true
  }

  before = answer(copy state, asker, question)
  state.players.put(owner, other)
  before == answer(copy state, asker, question)
}

fn answer(take state: State, asker: Str?, question: Question) -> Answer {
  {
    match question {
      :view(asked) => Answer.text(view.reply(state, asker, asked))
      :news(reporter) => {
        var own = copy reporter
        Answer.lines(view.news(state, asker else "", edit own))
      }
      :command(command) => {
        sea = state.sea()

        // allow(lost-edit): Only the reply is compared, so each run has its own copy.
        Answer.text(commands.run(edit state.crew, sea, asker else "", command))
      }
      :join(name, key) => {
        state.join(name, key)
        Answer.verdict(true)
      }
      :guess(name, key) => Answer.verdict(state.is_key_of(name, key))
    }
  } catch refusal {
    :refused(refusal)
  }
}

// Two seas that differ only in warnings out of the viewer's reach give them the same `sea`,
// `chart`, `look` and `reflexes`, and the same refusals of those.
pub fn warnings_are_hidden(
  edit state: State,
  viewer: Str?,
  asked: View,
  one: Sea,
  other: Sea,
) -> ProofOnly<Bool> fails nothing {
  claim result

  own = if viewer is some(name) { state.crew.body_of(name) } else { none }
  state.seas.put(sea_key, Frozen.of(one))
  before = answer(copy state, viewer, :view(asked))
  state.seas.put(sea_key, Frozen.of(other))
  after = answer(copy state, viewer, :view(asked))

  prove if differ_out_of_reach(one, other, own) {
    identical(view.known_to(own, one), view.known_to(own, other))
  } by {
    prove every i, piece in one.pieces {
      identical(view.piece_known_to(own, piece), view.piece_known_to(own, other.pieces[i]))
    } by {
      piece_is_hidden(piece, other.pieces[i], own)
    }
  }

  proof_only(if differ_out_of_reach(one, other, own) { before == after })
}

spec fn differ_out_of_reach(one: Sea, other: Sea, own: BodyId?) -> Bool {
  one == Sea { ..other, pieces: one.pieces }
    and one.pieces.size == other.pieces.size
    and every i, piece in one.pieces { is_alike(piece, other.pieces[i], own) }
}

spec fn is_alike(one: Piece, other: Piece, own: BodyId?) -> Bool {
  one == Piece { ..other, bodies: one.bodies, predator: one.predator }
    and (one.predator == other.predator or not (is_sensed(one, own) or is_sensed(other, own)))
    and one.bodies.size == other.bodies.size
    and every i, body in one.bodies {
      if own == body.id {
        body == other.bodies[i]
      } else {
        body == Body { ..other.bodies[i], headward: body.headward, tailward: body.tailward }
      }
    }
}

// Whether a piece's predator is circling within three bodies of the viewer's.
spec fn is_sensed(piece: Piece, own: BodyId?) -> Bool {
  any i, body in piece.bodies {
    any j, target in piece.bodies {
      own == body.id and piece.predator?.target == target.id and (i - j).abs() <= 3
    }
  }
}

proof fn piece_is_hidden(one: Piece, other: Piece, own: BodyId?) {
  require is_alike(one, other, own)
  claim identical(view.piece_known_to(own, one), view.piece_known_to(own, other))
}
