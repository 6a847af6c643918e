// Everything that a player can be shown of the game.
import ./body { Body, BodyId }
import ./chart
import ./commands
import ./crew { Berth, Crew }
import ./diary
import ./look
import ./news { Reporter }
import ./phrases
import ./piece { Piece }
import ./protocol { View }
import ./refusal { Refusal }
import ./sea { Sea }
import ./state { State }

// `viewer` is none for someone who hasn't signed in.
pub fn reply(state: State, viewer: Str?, view: View) -> Text {
  claim before diary.Diaries.show(_, owner) { viewer == owner }

  own = if viewer is some(name) { state.crew.body_of(name) } else { none }
  show(known_to(own, state.sea()), state.crew, viewer, view)
}

// This runs for every player at every tick, which is too often to copy the sea by `known_to`.
pub fn news(state: State, player: Str, edit reporter: Reporter) -> List<Text> {
  reporter.catch_up(state.sea(), state.crew, player)
}

// A warning has to travel by nerve. So a reply is made from a sea that has no signals but those in
// the viewer's own body, and no predator but one that it senses.
pub fn known_to(own: BodyId?, sea: Sea) -> Sea {
  Sea { ..sea, pieces: sea.pieces.map(piece => piece_known_to(own, piece)) }
}

pub fn piece_known_to(own: BodyId?, piece: Piece) -> Piece {
  own_place = piece.bodies.find_where(body => own == body.id)
  Piece {
    ..piece,
    bodies: piece.bodies.map(body => if own == body.id {
      body
    } else {
      Body { ..body, headward: [], tailward: [] }
    }),
    predator: if own_place is some(at) { piece.predator_near(at) } else { none },
  }
}

fn show(sea: Sea, crew: Crew, viewer: Str?, view: View) -> Text {
  match view {
    :sea => chart.of_sea(sea)
    :chart(id) => chart.of_piece(commands.choose_piece(crew, sea, viewer, id), crew, viewer)
    :look => {
      (id, berth) = own_berth(crew, viewer)
      place = sea.find(id) else panic("a berth ends with its body")
      look.around(place, berth.helm, crew, sea.tick, sea.has_room())
    }
    :reflexes => phrases.of_reflexes(own_berth(crew, viewer).1.helm.reflexes)
    :diary => crew.diaries.show(viewer else fail Refusal.not_signed_in)
    :following => {
      player = viewer else fail Refusal.not_signed_in
      phrases.of_following(crew.is_following(player), crew.has_kind(player))
    }
  }
}

fn own_berth(crew: Crew, viewer: Str?) -> (BodyId, Berth) {
  crew.berth_of(viewer else fail Refusal.not_signed_in) else fail Refusal.no_body
}
