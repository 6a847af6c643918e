// The commands that change something for a player who has signed in. Each edits a draft of the
// State, which is discarded if the command is refused. None of them can edit the sea.
import ./body { Body, Kind }
import ./crew { Crew, wait_ticks }
import ./helm
import ./phrases
import ./piece { Piece, PieceId }
import ./protocol { Choice, Command }
import ./refusal { Refusal }
import ./sea { Place, Sea }

// Returns the reply.
pub fn run(edit crew: Crew, sea: Sea, player: Str, command: Command) -> Text {
  claim crew.is_same_for_others(old crew, player)
  claim command is :leave or crew.keeps_everyone(old crew)
  claim command is :follow(true) or crew.adds_no_follower(old crew)
  claim crew.sends_nobody_astray(old crew)

  crew.mark_seen(player, sea.tick)
  match command {
    :inhabit(choice, piece) => {
      crew.check_may_inhabit(player, sea.tick)  // This comes before any refusal of the choice.
      place = choose_body(crew, sea, choice, piece)
      crew.inhabit(player, place, sea.tick)
      "You are the {place.body().kind.name} at place {place.at + 1} of piece {Int(place.piece.id)}."
    }
    :leave => {
      aside = if crew.is_following(player) { ", and stop following" } else { "" }
      crew.leave(player, sea.tick)
      "You leave your body to its instincts{aside}. You can inhabit one again in {wait_ticks} ticks."
    }
    :order(response, ticks) => {
      crew.steer(player, (own, kind) => own.order(kind, response, sea.tick, ticks))
      "You will {phrases.of_response(response)} for {phrases.of_ticks(ticks)}."
    }
    :stop => {
      crew.steer(player, (own, _) => own.orders.clear())
      "Your reflexes take over."
    }
    :learn(reflex) => {
      crew.steer(player, (own, kind) => own.learn(kind, reflex))
      "Your first reflex is now: {phrases.of_reflex(reflex)}"
    }
    :forget(number) => {
      crew.steer(player, (own, _) => own.forget(number))
      "Reflex {number} is forgotten, and the later ones move up."
    }
    :forget_all => {
      crew.steer(player, (own, _) => own.reflexes.clear())
      "You have no reflexes now."
    }
    :reset => {
      crew.steer(player, (own, kind) => { own.reflexes = helm.instincts(kind).reflexes })
      "Your reflexes are your instincts again."
    }
    :follow(is_wanted) => {
      if is_wanted { crew.follow(player, sea.tick) } else { crew.stop_following(player) }
      phrases.of_following(is_wanted, crew.has_kind(player))
    }
  }
}

fn choose_body(crew: Crew, sea: Sea, choice: Choice, id: PieceId?) -> Place {
  from sea

  // Asking for a kind gives a free body of it, and passes over no better one.
  claim if succeeds and choice is :kind(kind) {
    result.body().kind == kind
      and crew.player_in(result.body().id) is none
      and every at, other in result.piece.bodies {
        if other.kind == kind and crew.player_in(other.id) is none {
          not is_better(other, at, result.body(), result.at)
        }
      }
  }

  piece = choose_piece(crew, sea, none, id)
  match choice {
    :kind(kind) => Place { piece, at: find_best(crew, piece, kind) else fail Refusal.none_free }
    :place(number) => {
      if not 1 <= number <= piece.bodies.size { fail Refusal.no_such_place }
      Place { piece, at: number - 1 }
    }
    :unclear(reason) => fail reason
  }
}

// Returns where the least frail free body of this kind is. A tie goes to the one nearest the head.
fn find_best(crew: Crew, piece: Piece, kind: Kind) -> Size? {
  at = try piece.bodies.find_min_by(body => (not is_on_offer(crew, kind, body), frailty(body)))
  if is_on_offer(crew, kind, piece.bodies[at]) { at } else { none }
}

fn is_on_offer(crew: Crew, kind: Kind, body: Body) -> Bool {
  body.kind == kind and crew.player_in(body.id) is none
}

// All bodies that aren't hungry are equally good.
fn frailty(body: Body) -> (Bool, Int, Int) {
  if body.is_hungry() { (true, body.starved, -body.food) } else { (false, 0, 0) }
}

spec fn is_better(one: Body, one_at: Int, other: Body, other_at: Int) -> Bool {
  if other.food >= 200 { return one.food >= 200 and one_at < other_at }
  if one.food >= 200 { return true }
  if one.starved != other.starved { return one.starved < other.starved }
  one.food > other.food or (one.food == other.food and one_at < other_at)
}

// Returns the piece that was named, or else the player's own, or else the main stem. A sea
// that has no room for a larva may have no main stem, and then the longest piece stands in.
pub fn choose_piece(crew: Crew, sea: Sea, player: Str?, id: PieceId?) -> read Piece {
  from sea

  if id is some(named) { return sea.piece(named) else fail Refusal.no_such_piece }
  if player is some(name) and crew.body_of(name) is some(body) and sea.find(body) is some(place) {
    return place.piece
  }

  sea.main_stem() else sea.pieces.max_by(piece => piece.bodies.size) else fail Refusal.no_such_piece
}
