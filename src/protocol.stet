// Turns a line from a player into a request.
import ./piece { PieceId }
import ./refusal { Refusal }
import ./state { Name }

pub type Request = nothing | quit | join(Name) | login(Name, key: Text) | sea | chart(PieceId?)

// Capital letters and extra spaces make no difference.
pub fn parse(line: [u8]) -> Request fails Refusal {
  text = (line.utf8() else fail Refusal.unknown_command).lower_ascii()
  match text.words().list() {
    [] => :nothing
    ["quit"] => :quit
    ["join", name] => :join(parse_name(name))
    ["login", name, key] => :login(parse_name(name), key)
    ["sea"] => :sea
    ["chart"] => :chart(none)
    ["chart", piece] => :chart(parse_piece(piece))
    else => fail Refusal.unknown_command
  }
}

fn parse_name(word: Str) -> Name { Name.of(word) else fail Refusal.bad_name }

fn parse_piece(word: Str) -> PieceId { PieceId(word.to_int() else fail Refusal.no_such_piece) }
