// Turns a line from a player into a request.
import ./body { Kind }
import ./helm { OrderTicks, Reflex, Response }
import ./phrases
import ./piece { PieceId }
import ./refusal { Refusal }
import ./state { Name }

const default_order_ticks = 10

pub type Request =
  | nothing
  | help
  | help_rules
  | quit
  | join(Name)
  | login(Name, key: Text)
  | news(is_wanted: Bool)
  | view(View)
  | command(Command)

pub type View = sea | chart(PieceId?) | look | reflexes | diary | following

pub type Command =
  | inhabit(Choice, PieceId?)
  | leave
  | order(Response, OrderTicks)
  | stop
  | learn(Reflex)
  | forget(Int)
  | forget_all
  | reset
  | follow(is_wanted: Bool)

// Words that name no body aren't refused yet, since a player who may not inhabit is told that
// first.
pub type Choice = kind(Kind) | place(Int) | unclear(Refusal)

// Capital letters and extra spaces make no difference.
pub fn parse(line: [u8]) -> Request fails Refusal {
  text = (line.utf8() else fail Refusal.unknown_command).lower_ascii()
  words = text.words().list()
  match words {
    [] => :nothing
    ["help", "rules"] => :help_rules
    ["help", ..] => :help
    ["quit"] => :quit
    ["join", name] => :join(parse_name(name))
    ["join", ..] => fail Refusal.bad_name
    ["login", name, key] => :login(parse_name(name), key)
    ["login", ..] => fail Refusal.bad_login
    ["look"] => :view(:look)
    ["diary"] => :view(:diary)
    ["news", "on"] => :news(true)
    ["news", "off"] => :news(false)
    ["news", ..] => fail Refusal.bad_news
    ["sea"] => :view(:sea)
    ["chart"] => :view(:chart(none))
    ["chart", piece] => :view(:chart(parse_piece(piece)))
    ["inhabit"] => :command(parse_inhabit("", none))
    ["inhabit", choice] => :command(parse_inhabit(choice, none))
    ["inhabit", choice, piece] => :command(parse_inhabit(choice, piece))
    ["leave"] => :command(:leave)
    ["follow"] => :view(:following)
    ["follow", "on"] => :command(:follow(true))
    ["follow", "off"] => :command(:follow(false))
    ["follow", ..] => fail Refusal.bad_follow
    ["stop"] => :command(:stop)
    ["reflexes"] => :view(:reflexes)
    ["when" | "always", ..] => :command(:learn(phrases.parse_reflex(words)))
    ["forget", "all"] => :command(:forget_all)
    ["forget", number] => :command(:forget(number.to_int() else fail Refusal.no_such_reflex))
    ["forget", ..] => fail Refusal.no_such_reflex
    ["instincts"] => :command(:reset)
    else => :command(parse_order(words))
  }
}

// An order is an action or a signal, and then perhaps a number of ticks.
fn parse_order(words: [Str]) -> Command {
  ticks = words.last()?.to_int()
  response = phrases.parse_response(if ticks is none { words } else { words[..words.size - 1] })
    else fail Refusal.unknown_command
  :order(response, OrderTicks.of(ticks else default_order_ticks) else fail Refusal.bad_ticks)
}

fn parse_name(word: Str) -> Name { Name.of(word) else fail Refusal.bad_name }

fn parse_piece(word: Str) -> PieceId { PieceId(word.to_int() else fail Refusal.no_such_piece) }

fn parse_inhabit(choice: Str, piece: Str?) -> Command {
  Command.inhabit(parse_choice(choice), piece.map(word => parse_piece(word))) catch reason {
    Command.inhabit(:unclear(reason), none)
  }
}

fn parse_choice(word: Str) -> Choice {
  if Kind.from_name(word) is some(kind) { return :kind(kind) }
  :place(word.to_int() else fail Refusal.no_such_place)
}
