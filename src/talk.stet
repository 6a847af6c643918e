// Handles one connection. A command that changes something gets its reply once that's on disk.
import codec
import error
import net
import rate_limit
import tasks
import server/listener
import server/rate
import ./commands
import ./help
import ./news { Reporter }
import ./protocol { Command, Request }
import ./refusal { Refusal }
import ./state { database, Name, State }
import ./view

const max_line_size = 256
const max_send_size = 4096
const key_bytes = 16
const pace = rate_limit.BucketLimit { n: 10, per: 1s, burst: 50 }  // lines from one connection

const base_options: listener.Options = listener.Options {
  idle_timeout: 5m,
  request_read_timeout: 5m,
  shutdown_timeout: 4s,
  evict_when_full: :never,
  files_per_connection: 0,
  memory_per_connection: 128 << 10,  // It may hold the chart of a full sea.
  limits: tasks.Limits { cpu: :per_slice(10s), memory: 8 << 20 },
}

// Once three quarters of the connections are taken, the listener refuses an address that has its
// share. That's just under half, since from half on, it would also keep the last eighth from any
// address that has eight.
pub fn options() -> listener.Options {
  share = (base_options.effective_max_connections() - 1) / 2
  listener.Options { ..base_options, max_per_address: max(share, 1) }
}

// `name` is none until the player has signed in, and `reporter` while they want no news.
type Session {
  source: Text,
  joins: rate.Rate,
  name: Name? = none,
  reporter: Reporter? = Reporter.new(),
  is_over: Bool = false,
}

pub fn handle_connection(edit connection: listener.Connection, joins: rate.Rate) {
  var session = Session { source: "{connection.source()}", joins }
  var allowance = rate_limit.Bucket.full(pace, Clock.monotonic())
  connection.send("{help.welcome}\n")
  while not session.is_over {
    line = session.next_line(edit connection) else continue
    keep_pace(edit connection, edit allowance)
    reply = session.respond(line)
    if not reply.is_empty() { send_line(edit connection, reply) }
  }
}

// Left to itself, `send` copies replies into a buffer, where they pile up if nobody reads them.
fn send_line(edit connection: listener.Connection, take text: Text) {
  text.push('\n')
  for part in text.bytes.chunks(max_send_size) {
    connection.send(part)
    connection.flush()
  }
}

// A client that sends too fast is slowed down, and loses no lines.
fn keep_pace(edit connection: listener.Connection, edit allowance: rate_limit.Bucket) {
  while allowance.try_take(pace, Clock.monotonic()) is :wait(pause) {
    connection.flush()
    if tasks.sleep(pause) is not :woke { fail listener.EndReason.draining }
  }
}

// Sends any news, and waits for a line. Returns none if a tick comes first.
fn Session.next_line(edit self, edit connection: listener.Connection) -> List<u8>? {
  claim @name == old @name
  claim before view.news(_, player, _) { old @name == player }

  if @name is some(name) {
    connection.idle_timeout = forever  // A player may only listen. TCP keepalive drops a dead one.
    if edit @reporter is some(reporter) {
      (tick, lines) = gather_news(edit reporter, name)
      for line in lines { connection.send("~ {line}\n") }

      next_tick = database.watch(state => state.sea().tick != tick) catch _ {
        fail listener.EndReason.aborted
      }

      connection.mark_idle()
      return connection.read_line_or(max_line_size, next_tick.key, () => next_tick.is_due())
    }
  }

  connection.mark_idle()  // A shutdown doesn't wait for a connection that is between requests.
  connection.read_line(max_line_size)
}

// Also returns the tick that the news is from. The State isn't held while a slow client reads.
fn gather_news(edit reporter: Reporter, name: Str) -> (Int, List<Text>) {
  state = database.state()
  (state.sea().tick, view.news(state, name, edit reporter))
}

fn Session.respond(edit self, line: [u8]) -> Text {
  @run(protocol.parse(line)) catch e {
    match e {
      Refusal(reason) => {
        // A stranger may be guessing keys or speaking another protocol. A player just mistyped.
        @is_over = @name is none and reason is :unknown_command | :wrong_key
        "no: {reason.words()}"
          + if @is_over { "\nbye: Connect again to have another try." } else { "" }
      }
      error.Error(failure) => report_unconfirmed(failure)
    }
  }
}

// Logs why, and returns what the player is told.
fn report_unconfirmed(failure: error.Error) -> Text {
  Log.line("can't save a change: {failure}")
  "error: The server couldn't confirm that. It may or may not have been saved."
}

fn Session.run(edit self, request: Request) -> Text {
  // A connection gets a name only once, by taking a new one or by giving its key.
  claim @name == old @name
    or (old @name is none and match request {
      :join(name) => @name == name and state.save_player(name, _) returned _
      :login(name, key) => @name == name and State.is_key_of(_, name, key) returned true
      else => false
    })

  // It changes things only in that name.
  claim before state.save_for(player, _) {
    old @name == player
      or (request is :login(name, key)
        and player == name
        and State.is_key_of(_, name, key) returned true)
  }

  // It's shown only what that name may see.
  claim before view.reply(_, viewer, _) { viewer == old @name }

  match request {
    :nothing => ""
    :help => help.commands
    :help_rules => help.rules
    :quit => {
      @is_over = true
      "ok: Goodbye."
    }
    :join(name) => {
      if @name is not none { fail Refusal.signed_in }
      if database.state().has_player(name) { fail Refusal.name_taken }  // This costs no join.
      if not rate.spend(@joins, @source, 1) { fail Refusal.too_many_joins }
      key = codec.hex(Random.bytes(key_bytes))
      state.save_player(name, key) catch error.Error(failure) {
        return "{report_unconfirmed(failure)} If it was, come back with: login {name} {key}"
      }

      @name = name
      "ok: Welcome, {name}. Keep this line, to come back with: login {name} {key}"
    }
    :login(name, key) => {
      if @name is not none { fail Refusal.signed_in }
      if not database.state().is_key_of(name, key) { fail Refusal.wrong_key }
      reply = state.save_for(name, (crew, sea, player) => {
        crew.mark_seen(player, sea.tick)
        "ok: Welcome back, {name}. To see what happened while you were away: diary"
      })

      @name = name
      reply
    }
    :view(asked) => view.reply(database.state(), @name, asked)
    :news(is_wanted) => {
      @reporter = if is_wanted { @reporter?.afresh() else Reporter.new() } else { none }
      "ok: News is {if is_wanted { "on" } else { "off" }}."
    }
    :command(command) => {
      name = @name else fail refusal_of_stranger(command)
      reply =
        state.save_for(name, (crew, sea, player) => commands.run(edit crew, sea, player, command))
      "ok: {reply}"
    }
  }
}

// A stranger is told what's wrong with their words before they're told to sign in. `protocol.parse`
// sees to that for every command but `inhabit`, whose bad words it has to let through.
fn refusal_of_stranger(command: Command) -> Refusal {
  if command is :inhabit(:unclear(reason), _) { reason } else { :not_signed_in }
}

// The listener calls this whenever a connection ends, unless handle_connection returned normally.
pub fn send_goodbye(socket: net.Conn, reason: listener.EndReason) {
  why = match reason {
    :full => "The server is full."
    :draining => "The server is stopping."
    :idle => "You were silent for too long."
    :too_long => "That line was too long."
    :stopped(_) | :closed | :aborted => return
  }

  _ = Net.write(socket, "bye: {why}\n")
}
