// goats --listen HOST:PORT [--bell 20s] [--seed N]
//
// Goats to Remove Goats, a game that players reach with a line-by-line client such as netcat. The
// village is saved in the folder that DATA names, or else in ./data.
import cli
import net
import random
import system
import tasks
import server/listener
import server/rules
import server/saved_state
import ./bell
import ./entries { Entries }
import ./talk
import ./village { database }

type BellInterval = Duration where it >= 10ms

data Options is cli.Cli {
  listen: net.Address,       // where players connect
  bell: BellInterval = 20s,  // the time between bells, which sets the pace of the game
  seed: Int?,                // makes the village's luck repeatable
}

// A change may be run more than once, so each makes its own generator from a seed.
fn keep_ringing(interval: Duration, seed: Int) {
  var seeds = random.new(seed)
  while tasks.sleep(interval) is :woke {
    bell_seed = seeds.next()
    database.change(rules.no_caller(), (village, _) => {
      var rng = random.new(bell_seed)
      bell.ring(edit village, edit rng)
    }) catch e {
      Log.line("the bell couldn't be saved, so the village waits for the next: {e}")
    }
  }
}

fn serve(options: Options, seed: Int) {
  address = options.listen
  has_listened = listener.serve(
    address.host,
    address.port,
    talk.options,
    port => Console.line("listening on {address.line_with_port(port)}"),
    connection => talk.handle_connection(edit connection),
    talk.send_goodbye,
    background: () => keep_ringing(options.bell, seed),
  )
  if not has_listened { tasks.quit(1) }
}

fn main() {
  system.private_file_modes()
  options = cli.read<Options>("goats")
  seed = options.seed else Random.below(Int.max_value())
  with saved_state.Store = database.open(), Entries = entries.new() {
    database.change(rules.no_caller(), (village, _) => {
      var rng = random.new(seed)
      bell.open_village(edit village, edit rng)
      bell.count_earlier_hires(edit village)
    })

    database.upkeep().run(() => serve(options, seed))
  }
}
