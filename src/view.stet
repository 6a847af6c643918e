// Everything that a player can be shown of the game.
import ./body { BodyId }
import ./chart
import ./commands
import ./crew { Berth, Crew }
import ./look
import ./news { Reporter }
import ./phrases
import ./protocol { View }
import ./refusal { Refusal }
import ./sea { Sea }
import ./state { State }

// `viewer` is none for someone who hasn't signed in.
pub fn reply(state: State, viewer: Str?, view: View) -> Text {
  show(state.sea(), state.crew, viewer, view)
}

pub fn news(state: State, player: Str, edit reporter: Reporter) -> List<Text> {
  reporter.catch_up(state.sea(), state.crew, player)
}

fn show(sea: Sea, crew: Crew, viewer: Str?, view: View) -> Text {
  match view {
    :sea => chart.of_sea(sea)
    :chart(id) => chart.of_piece(commands.choose_piece(crew, sea, viewer, id), crew, viewer)
    :look => {
      (id, berth) = own_berth(crew, viewer)
      place = sea.find(id) else panic("a berth ends with its body")
      look.around(place, berth.helm, crew, sea.tick)
    }
    :reflexes => phrases.of_reflexes(own_berth(crew, viewer).1.helm.reflexes)
  }
}

fn own_berth(crew: Crew, viewer: Str?) -> (BodyId, Berth) {
  crew.berth_of(viewer else fail Refusal.not_signed_in) else fail Refusal.no_body
}
