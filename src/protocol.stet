// Turns a line from a player into a request.
import ./body { Kind }
import ./piece { PieceId }
import ./refusal { Refusal }
import ./state { Name }

pub type Request =
  | nothing
  | quit
  | join(Name)
  | login(Name, key: Text)
  | sea
  | chart(PieceId?)
  | command(Command)

pub type Command = inhabit(Choice, PieceId?) | leave
pub type Choice = kind(Kind) | place(Int)

// Capital letters and extra spaces make no difference.
pub fn parse(line: [u8]) -> Request fails Refusal {
  text = (line.utf8() else fail Refusal.unknown_command).lower_ascii()
  match text.words().list() {
    [] => :nothing
    ["quit"] => :quit
    ["join", name] => :join(parse_name(name))
    ["login", name, key] => :login(parse_name(name), key)
    ["sea"] => :sea
    ["chart"] => :chart(none)
    ["chart", piece] => :chart(parse_piece(piece))
    ["inhabit"] => fail Refusal.no_such_place
    ["inhabit", choice] => :command(:inhabit(parse_choice(choice), none))
    ["inhabit", choice, piece] => :command(:inhabit(parse_choice(choice), parse_piece(piece)))
    ["leave"] => :command(:leave)
    else => fail Refusal.unknown_command
  }
}

fn parse_name(word: Str) -> Name { Name.of(word) else fail Refusal.bad_name }

fn parse_piece(word: Str) -> PieceId { PieceId(word.to_int() else fail Refusal.no_such_piece) }

fn parse_choice(word: Str) -> Choice {
  if Kind.from_name(word) is some(kind) { return :kind(kind) }
  :place(word.to_int() else fail Refusal.no_such_place)
}
