// Starts the built broker and talks to it. Its path is in PROGRAM, and a free port in PORT.
import exec
import io
import net
import settings
import server/listener

// Every name is as long as it may be.
pub fn name_of(player: Int) -> Text { "p{player.zero_pad(31)}" }

// A `publish` line, in the one mode that `with_broker` gives the broker.
pub fn presence(
  party: [Text] = [],
  version: Int = 1,
  maps: Str = "dust",
  privacy: Str = "open",
) -> Text {
  "publish party={party.join(",")} mode=raid version={version} maps={maps} privacy={privacy}"
}

fn free_port() -> net.Port { settings.port("PORT") else panic("PORT isn't set") }

pub fn with_broker<E>(players: Size, memory: Setting, work: fn() fails E) {
  program = Env.get("PROGRAM") else panic("PROGRAM isn't set")
  io.save("tokens", List.filled_by(players, i => "{name_of(i)} 0 token-of-{name_of(i)}\n").join(""))
  command = exec.any_program(program, [
    "--listen",
    "127.0.0.1:{free_port()}",
    "--tokens",
    "tokens",
    "--modes",
    "raid=16",
  ])
  limit = exec.EnvVar { name: "STET_MEMORY", value: memory }
  :started(server) = exec.start(command, exec.Start {
    output: :pipe,
    error: :inherit,
    settings: [limit],
  }) else panic("the server didn't start")

  if Exec.stream(server, :output)?.next() is none { panic("the server didn't start") }

  work()
  if exec.stop(server, :term, 10s) is not :exited(0) { panic("the server didn't stop cleanly") }
}

pub unique type Client { socket: net.Conn, connection: listener.Connection }

pub fn connect() -> Client {
  socket = net.connect("127.0.0.1", free_port())
  connection = listener.wrap_outgoing(socket.id(), 60s)
  Client { socket, connection }
}

// Returns none if the broker has no room for another player.
pub fn try_sign_in(player: Int) -> Client? {
  var client = connect()
  client.send(["hello token-of-{name_of(player)}"])
  line = client.read()
  if line == "bye busy" { return none }
  if line != "ok {name_of(player)}" { panic("signing in got {line}") }
  client
}

pub fn sign_in(player: Int) -> Client { try_sign_in(player) else panic("the broker is busy") }

pub fn Client.send(edit self, lines: [Text]) { @connection.send("{lines.join("\n")}\n") }

pub fn Client.read(edit self) -> Text { @connection.read_line(64 << 10).utf8_lossy() }

pub fn Client.await_line(edit self, wanted: Str) {
  line = @read()
  if line != wanted { panic("expected {wanted}, but got {line}") }
}

// Sends requests and returns their replies. It skips other lines that come before the last reply.
pub fn Client.replies_to(edit self, lines: [Text]) -> List<Text> {
  @send(lines)
  var replies = List<Text>()
  while replies.size < lines.size {
    line = @read()
    if not line.starts_with("notice ") and not line.starts_with("party ") { replies.push(line) }
  }

  replies
}

// The same, for requests that should all succeed.
pub fn Client.request(edit self, lines: [Text]) {
  if @replies_to(lines).first_where(reply => reply != "ok") is some(reply) { panic("got {reply}") }
}

// When memory is short, the broker may refuse a change of contacts, or drop the client.
pub type Room = enough | refused | dropped

// Sends `friend` or `block` for that many names, numbered from `first`. None is a player's.
pub fn Client.add_contacts(edit self, action: Str, count: Size, first: Int = 0) -> Room {
  lines = List.filled_by(count, i => "{action} {action}-{(first + i).zero_pad(25)}")
  replies = @replies_to(lines) catch :aborted { return :dropped }
  refusal = replies.first_where(reply => reply != "ok") else return :enough
  if refusal != "error try_again" { panic("got {refusal}") }
  :refused
}
