// pacer --listen HOST:PORT --films FOLDER
//
// Sends films to phones on the steadiest schedule that their speed and memory allow.

import cli
import net
import tasks
import server/listener
import ./catalog
import ./memory
import ./talk

data Options is cli.Cli {
  listen: net.Address,  // where viewers connect
  films: cli.File,      // the folder of NAME.film files
}

// The exit code is 2 for a bad option, and 1 for any other failure.
fn main() {
  Options { listen: address, films: folder } = cli.read<Options>("pacer")
  films = catalog.load(folder.path())
  memory.check_room_for(films)
  has_listened = listener.serve(
    address.host,
    address.port,
    talk.options(films),
    port => Console.line("listening on {address.line_with_port(port)}"),
    connection => talk.handle_connection(edit connection, films),
    talk.send_goodbye,
  )
  if not has_listened { tasks.quit(1) }
}
