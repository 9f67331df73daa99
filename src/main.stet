// goats --listen HOST:PORT
//
// Goats to Remove Goats, a game that players reach with a line-by-line client such as netcat. The
// village is saved in the folder that DATA names, or else in ./data.
import cli
import net
import system
import tasks
import server/listener
import server/saved_state
import ./talk
import ./village { database }

data Options is cli.Cli {
  listen: net.Address,  // where players connect
}

fn serve(address: net.Address) {
  has_listened = listener.serve(
    address.host,
    address.port,
    talk.options,
    port => Console.line("listening on {address.line_with_port(port)}"),
    connection => talk.handle_connection(edit connection),
    talk.send_goodbye,
  )
  if not has_listened { tasks.quit(1) }
}

fn main() {
  system.private_file_modes()
  options = cli.read<Options>("goats")
  with saved_state.Store = database.open() { database.upkeep().run(() => serve(options.listen)) }
}
