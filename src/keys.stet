// Proves that what a player is told gives away nothing of anyone's key. Nothing calls this.
part of state

import ./commands
import ./news { Reporter }
import ./protocol { Command, View }
import ./view

// All that can be asked of the saved state. `guess` is the test that `login` makes.
pub type Question =
  | view(View)
  | news(Reporter)
  | command(Command)
  | join(Name, key: Text)
  | guess(Name, key: Text)

type Answer = text(Text) | lines(List<Text>) | verdict(Bool) | refused(Refusal)

// Giving a name another key changes no answer and no refusal, unless that key was guessed.
pub fn key_is_hidden(
  edit state: State,
  asker: Str?,
  question: Question,
  owner: Name,
  other: Player,
) -> Bool fails nothing {
  claim result

  own = state.players.get(owner) else return true
  if question is :guess(name, key)
      and name == owner
      and [own.key_hash, other.key_hash].has(sha256.sha256(key)) {
    return true
  }

  before = answer(copy state, asker, question)
  state.players.put(owner, other)
  before == answer(copy state, asker, question)
}

fn answer(take state: State, asker: Str?, question: Question) -> Answer {
  {
    match question {
      :view(asked) => Answer.text(view.reply(state, asker, asked))
      :news(reporter) => {
        var own = copy reporter
        Answer.lines(view.news(state, asker else "", edit own))
      }
      :command(command) => {
        sea = state.sea()

        // allow(lost-edit): Only the reply is compared, so each run has its own copy.
        Answer.text(commands.run(edit state.crew, sea, asker else "", command))
      }
      :join(name, key) => {
        state.join(name, key)
        Answer.verdict(true)
      }
      :guess(name, key) => Answer.verdict(state.is_key_of(name, key))
    }
  } catch refusal {
    :refused(refusal)
  }
}
