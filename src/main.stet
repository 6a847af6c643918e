// longest-animal --listen HOST:PORT [--data DIR] [--tick DURATION] [--joins-per-hour N]
//
// Serves The Longest Animal to line-by-line clients. README.md says how to play.
import cli
import net
import system
import tasks
import server/listener
import server/rate
import server/saved_state
import ./diary
import ./news
import ./state { database }
import ./talk
import ./view

// So no change gets past the rules and claims that these have.
claim never uses saved_state.Database.change except [
  state.save_tick,
  state.save_player,
  state.save_for,
]

// So a diary is read only for its own player.
claim never uses diary.Diaries.show except [view.reply]
claim never uses diary.Diaries.witherings_after except [news.Reporter.catch_up]

type TickLength = Duration where 10ms <= it <= 1h

type JoinLimit = Int where 1 <= it <= 1_000_000

data Options is cli.Cli {
  listen: net.Address,             // where players connect
  data: cli.File?,                 // the folder that holds the game (data by default)
  tick: TickLength = 2s,           // the pause between ticks
  joins_per_hour: JoinLimit = 30,  // how many new players may come from one address
}

// A tick that can't be saved didn't happen, so the game waits for the disk.
fn keep_time(tick: Duration) {
  while tasks.sleep(tick) is :woke {
    seed = Random.bytes(8).load_le64(0)
    tasks.isolated(() => state.save_tick(seed)) catch e {
      if not tasks.is_canceled() { Log.line("a tick failed: {e}") }
    }
  }
}

fn serve(options: Options) {
  address = options.listen
  joins = rate.Rate { name: "joins", n: options.joins_per_hour, per: 1h }
  has_listened = listener.serve(
    address.host,
    address.port,
    talk.options(),
    port => Console.line("listening on {address.line_with_port(port)}"),
    connection => talk.handle_connection(edit connection, joins),
    talk.send_goodbye,
    background: () => keep_time(options.tick),
  )
  if not has_listened { tasks.quit(1) }
}

// The exit code is 2 for a bad option, 3 if the data is in use, 4 if it's damaged, and 1 for any
// other failure.
fn main() {
  system.private_file_modes()  // so that this machine's other users can't read what it saves
  options = cli.read<Options>("longest-animal")
  data: Path = options.data?.path() else "data"
  with saved_state.Store = database.open_in(data, saved_state.Options {}) {
    database.upkeep().run(() => serve(options))
  }
}
