// Joins and splits a party of 16, whose members each have 900 friends of their own online, and
// checks that all of those are told. It needs 20,000 open files.
import tasks
import ../test/support/broker { Client, name_of, presence, sign_in, with_broker }

const members = 16
const half = members / 2
const fans_each = 900
const players = members + members * fans_each

// Each member's last friend is in the other half.
fn friends_of(player: Int) -> List<Int> {
  if player >= members { return [player % members] }
  List.filled_by(fans_each, i => player + members * (i + 1)) + [(player + half) % members]
}

fn presence_of(player: Int) -> Text {
  size = if player < members { half } else { 0 }
  presence(party: List.filled_by(size, i => name_of(player - player % half + i)))
}

// Sends requests, and checks that the fans of the members in `from..to` are each given the answer.
fn step(edit clients: List<Client>, sender: Int, lines: [Text], answer: Str, from: Int, to: Int) {
  began = Clock.monotonic()
  clients[sender].request(lines)
  Console.print("{lines[0]}: {Clock.monotonic() - began}")
  for fan in members..players {
    star = fan % members
    if from <= star < to { clients[fan].await_line("notice {name_of(star)} {answer}") }
  }
}

fn play() {
  _ = tasks.map_index(players, max_tasks: 100, player => {
    var client = sign_in(player)
    client.request(friends_of(player).map(friend => "friend {name_of(friend)}"))
  })

  var clients = List.filled_by(players, player => sign_in(player))
  for player, edit client in clients { client.request([presence_of(player), "ping"]) }

  join = "join {name_of(half)}"
  blocks = List.filled_by(members - 1, i => "block {name_of(i + 1)}")
  steps: List<(Int, List<Text>, Text)> = [
    (0, [join], "full"),
    (0, ["leave"], "joinable"),
    (0, [join], "full"),
    (0, ["remove {name_of(1)}"], "joinable"),
    (1, ["join {name_of(1 + half)}"], "full"),
    (0, blocks, "unavailable"),
  ]
  for (sender, lines, answer) in steps { step(edit clients, sender, lines, answer, 0, members) }

  // The leaver has blocked all the others, so they're skipped, and have to remove him themselves.
  step(edit clients, 0, ["leave"], "joinable", 0, 1)
  step(edit clients, 1, ["remove {name_of(0)}"], "joinable", 1, members)
}

fn main() { with_broker(players, "20G", () => play()) }
