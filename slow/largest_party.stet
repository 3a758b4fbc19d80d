// Joins and splits a party of 16, whose members each have 900 friends of their own online, and
// checks that all of those are told. It needs 20,000 open files, and is run as short_of_memory.stet
// is.
import tasks
import ../test/support/broker { name_of, sign_in, with_broker }

const members = 16
const half = members / 2
const fans_each = 900
const players = members + members * fans_each

// Each member's last friend is in the other half.
fn friends_of(player: Int) -> List<Int> {
  if player >= members { return [player % members] }
  List.filled_by(fans_each, i => player + members * (i + 1)) + [(player + half) % members]
}

fn presence_of(player: Int) -> Text {
  size = if player < members { half } else { 0 }
  party = List.filled_by(size, i => name_of(player - player % half + i)).join(",")
  "publish party={party} mode=raid version=1 maps=dust privacy=open"
}

fn play() {
  _ = tasks.map_index(players, max_tasks: 100, player => {
    var client = sign_in(player)
    client.request(friends_of(player).map(friend => "friend {name_of(friend)}"))
  })

  var clients = List.filled_by(players, player => sign_in(player))
  for player, edit client in clients { client.request([presence_of(player), "ping"]) }

  join = "join {name_of(half)}"
  blocks = List.filled_by(members - 1, i => "block {name_of(i + 1)}")
  steps: List<(Int, List<Text>, Text)> = [
    (0, [join], "full"),
    (0, ["leave"], "joinable"),
    (0, [join], "full"),
    (0, ["remove {name_of(1)}"], "joinable"),
    (1, ["join {name_of(1 + half)}"], "full"),
    (0, blocks, "unavailable"),
    (0, ["leave"], "joinable"),  // The others stay together, though the leaver blocked them all.
  ]
  for (sender, lines, answer) in steps {
    began = Clock.monotonic()
    clients[sender].request(lines)
    Console.print("{lines[0]}: {Clock.monotonic() - began}")
    for fan in members..players {
      clients[fan].await_line("notice {name_of(fan % members)} {answer}")
    }
  }
}

fn main() { with_broker(players, "20G", () => play()) }
