// Runs the built broker on real sockets, at its largest sizes. The program's path is in PROGRAM,
// and a free port in PORT.
//
// There are 1,000 players in parties of 8, and one more party of 8, whose members each have all of
// them as friends, and 1,000 blocks. Every name and every list of maps is as long as it may be.
import exec
import io
import net
import settings
import tasks
import server/listener

const party_size = 8
const fans = 1000
const players = party_size + fans

unique type Client { socket: net.Conn, connection: listener.Connection }

fn name_of(player: Int) -> Text { "p{player.zero_pad(31)}" }

fn Client.read(edit self) -> Text { @connection.read_line(64 << 10).utf8_lossy() }

fn Client.await_line(edit self, wanted: Str) {
  line = @read()
  if line != wanted { panic("expected {wanted}, but got {line}") }
}

// Sends requests that should all succeed, and then skips the notices that have come so far.
fn Client.request(edit self, lines: [Text]) {
  @connection.send("{lines.join("\n")}\n")
  var replies = 0
  while replies < lines.size {
    line = @read()
    if line == "ok" { replies += 1 } else if not line.starts_with("notice ") { panic("got {line}") }
  }
}

// The player's party shares all of its maps, but has only the last in common with the other side.
fn presence_of(player: Int, privacy: Str) -> Text {
  first = player - player % party_size
  party = List.filled_by(party_size, i => name_of(first + i)).join(",")
  side = if player < party_size { "a" } else { "b" }
  maps = List.filled_by(255, i => "{side}{i.zero_pad(63)}").join(",")
  "publish party={party} mode=raid version=1 maps={maps},dust privacy={privacy}"
}

fn connect(port: net.Port, player: Int) -> Client {
  socket = net.connect("127.0.0.1", port)
  connection = listener.wrap_outgoing(socket.id(), 60s)
  var client = Client { socket, connection }
  client.connection.send("hello token-of-{name_of(player)}\n")
  client.await_line("ok {name_of(player)}")
  client
}

fn contacts_of(player: Int) -> List<Text> {
  if player >= party_size {
    return List.filled_by(party_size, i => "friend {name_of(i)}")
  }

  List.filled_by(fans, i => "friend {name_of(party_size + i)}")
    + List.filled_by(1000, i => "block {name_of(players + i)}")
}

fn timed<E>(what: Literal, work: fn() fails E) {
  began = Clock.monotonic()
  work()
  Console.print("{what}: {Clock.monotonic() - began}")
}

fn main() {
  program = Env.get("PROGRAM") else panic("PROGRAM isn't set")
  port = settings.port("PORT") else panic("PORT isn't set")
  io.save("tokens", List.filled_by(players, i => "{name_of(i)} 0 token-of-{name_of(i)}\n").join(""))
  command = exec.any_program(program, [
    "--listen",
    "127.0.0.1:{port}",
    "--tokens",
    "tokens",
    "--modes",
    "raid=16",
  ])
  :started(server) = exec.start(command, exec.Start { output: :pipe, error: :inherit })
    else panic("the server didn't start")
  if Exec.stream(server, :output)?.next() is none { panic("the server didn't start") }

  timed("saving contacts", () => {
    _ = tasks.map_index(players, max_tasks: 100, player => {
      var client = connect(port, player)
      client.request(contacts_of(player))
    })
  })

  var clients = List.filled_by(players, player => connect(port, player))
  timed("publishing", () => {
    for player, edit client in clients { client.request([presence_of(player, "closed")]) }
  })

  timed("opening", () => {
    for player, edit client in clients {
      if player > 0 { client.request([presence_of(player, "open")]) }
    }
  })

  for edit client in clients { client.request(["ping", "ping"]) }

  for (privacy, answer) in [("open", "joinable"), ("closed", "unavailable"), ("open", "joinable")] {
    timed("one change, told to 1,000 watchers", () => {
      clients[0].request([presence_of(0, privacy)])
      for fan in party_size..players {
        for star in 0..party_size { clients[fan].await_line("notice {name_of(star)} {answer}") }
      }
    })
  }

  if exec.stop(server, :term, 10s) is not :exited(0) { panic("the server didn't stop cleanly") }
}
