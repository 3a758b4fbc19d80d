// Starts the broker. README.md describes its options and its protocol.
import cli
import net
import system
import tasks
import server/config
import server/listener
import ./hub { Live }
import ./names { Name }
import ./talk

// Tells each player which of their friends' parties they can join.
data Options is cli.Cli {
  listen: net.Address,  // where clients connect
  tokens: cli.File,     // a file with a line for each player: NAME 0 TOKEN
}

fn read_tokens(file: Path) -> config.Tokens {
  tokens = config.tokens_from_file(file)
  for name in tokens.names() {
    if Name.of(name) is none {
      fail config.exit_error(2, "a player's name must be {names.name_rule}, but one is {name}")
    }
  }

  tokens
}

fn main() {
  system.private_file_modes()  // so that this machine's other users can't read what it saves
  options = cli.read<Options>("broker")
  tokens = read_tokens(options.tokens.path())
  with Live = hub.new() {
    has_listened = listener.serve(
      options.listen.host,
      options.listen.port,
      talk.options,
      port => Console.line("listening on {options.listen.line_with_port(port)}"),
      connection => talk.handle_connection(edit connection, tokens),
      talk.send_goodbye,
    )
    if not has_listened { tasks.quit(1) }
  }
}
