// SUPPLIERS=NAME:TOKEN,… broker --listen HOST:PORT [--data DIR]
//
// Matches suppliers' offers of resistors and capacitors to buyers' needs. README.md has the
// protocol.
import cli
import net
import system
import tasks
import server/config
import server/listener
import server/saved_state
import ./buyers { Buyers, Places }
import ./catalog { database }
import ./news { Desk, News }
import ./parts { Name }
import ./talk

data Options is cli.Cli {
  listen: net.Address,  // where clients connect
  data: cli.File?,      // the folder that holds the offers (data by default)
}

fn read_suppliers() -> config.Tokens {
  tokens = config.tokens_from_env("SUPPLIERS")
  if tokens.names().any(name => Name.of(name) is none) {
    fail config.exit_error(2, "a name in SUPPLIERS has to be 1 to 64 letters, digits, -, _ or .")
  }

  tokens
}

fn run_listener(address: net.Address, tokens: config.Tokens, limits: listener.Options) {
  has_listened = listener.serve(
    address.host,
    address.port,
    limits,
    port => Console.line("listening on {address.line_with_port(port)}"),
    connection => talk.handle_connection(edit connection, tokens),
    talk.send_goodbye,
    background: news.keep_publishing,
  )
  if not has_listened { tasks.quit(1) }
}

fn run_broker(limits: listener.Options) {
  system.private_file_modes()  // so that this machine's other users can't read what it saves
  options = cli.read<Options>("broker")
  tokens = read_suppliers()
  data: Path = options.data?.path() else "data"
  with saved_state.Store = database.open_in(data, saved_state.Options {}) {
    with Buyers = Places(limits.effective_max_connections()), News = Desk(database.state()) {
      database.upkeep().run(() => run_listener(options.listen, tokens, limits))
    }
  }
}

// The exit code is 2 for a bad setting, 3 if the data is in use, 4 if it's damaged, and 1 for any
// other failure.
fn main() { run_broker(talk.options) }
