// Starts the broker. README.md describes its options and its protocol.
import cli
import net
import system
import tasks
import server/config
import server/listener
import server/saved_state
import ./connections
import ./hub { Live }
import ./modes { Modes }
import ./names { Name }
import ./saved { database }

// Every change to what's saved goes through the function whose claims say that blocks last.
// The other one here claims to change nothing.
claim never uses saved_state.Database.change except [
  saved.change_contact,
  saved.wait_for_earlier_changes,
]

// Tells each player which of their friends' parties they can join.
data Options is cli.Cli {
  listen: net.Address,  // where clients connect
  tokens: cli.File,  // a file with a line for each player: NAME 0 TOKEN
  data: cli.File?,  // the folder for friends and blocks (data by default)
  modes: Text = "solo=1,duo=2,trio=3,squad=4",  // the game's modes, and the places in each
}

fn read_tokens(file: Path) -> config.Tokens {
  tokens = config.tokens_from_file(file)
  for name in tokens.names() {
    if Name.of(name) is none {
      fail config.exit_error(2, "a player's name must be {names.name_rule}, but one is {name}")
    }
  }

  tokens
}

fn serve(address: net.Address, tokens: config.Tokens, game_modes: Modes) {
  has_listened = listener.serve(
    address.host,
    address.port,
    connections.options,
    port => Console.line("listening on {address.line_with_port(port)}"),
    connection => connections.handle(edit connection, tokens, game_modes),
    connections.send_goodbye,
  )
  if not has_listened { tasks.quit(1) }
}

fn main() {
  system.private_file_modes()  // so that this machine's other users can't read who blocked whom
  options = cli.read<Options>("broker")
  game_modes = modes.parse(options.modes)
    else fail cli.invalid("broker", "--modes must be like duo=2,squad=4, with 1 to 16 places each")
  tokens = read_tokens(options.tokens.path())
  data: Path = options.data?.path() else "data"
  with saved_state.Store = database.open_in(data, saved_state.Options {}), Live = hub.new() {
    database.upkeep().run(() => serve(options.listen, tokens, game_modes))
  }
}
