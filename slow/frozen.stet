// Has players fall silent while their friends keep changing, and checks that each goes offline a
// minute later. Real sockets hold far more unread notices than a scene's do.
import tasks
import ../test/support/broker { Client, name_of, presence, sign_in, with_broker }

// Each of the first players has this many of the fans as friends. All but the reader freeze.
const fans_of: List<Size> = [0, 50, 100, 50]
const reader = 3
const watcher = 4
const first_fan = 5
const players = first_fan + 100

fn friends_of(player: Int) -> List<Int> {
  fans = fans_of.get(player) else return List.filled_by(fans_of.size, star => star)
  List.filled_by(fans, i => first_fan + i) + [watcher]
}

fn arrive(player: Int) -> Client {
  var client = sign_in(player)
  client.request(friends_of(player).map(friend => "friend {name_of(friend)}") + [presence()])
  client
}

fn keep_changing(edit fan: Client) {
  for turn in 1..=250 {
    _ = tasks.sleep(250ms)
    fan.request([presence(version: 1 + turn % 2)])
  }
}

fn read_until_idle(edit client: Client) {
  loop {
    line = client.read()
    if line == "bye idle" { return }
    if not line.starts_with("notice ") { panic("got {line}") }
  }
}

fn watch(edit client: Client, began: MonotonicTime) {
  _ = tasks.sleep(30s)
  client.request(["ping"])
  var due = Set.of(List.filled_by(fans_of.size, player => "notice {name_of(player)} offline"))
  while not due.is_empty() {
    line = client.read()
    delay = Clock.monotonic() - began
    Console.print("{line}: {delay}")
    if not due.has(line) or delay < 58s or delay > 62s { panic("got {line} after {delay}") }
    due.swap_remove(line)
  }
}

fn play() {
  var clients = List.filled_by(players, player => arrive(player))
  for edit client in clients { client.request(["ping"]) }
  began = Clock.monotonic()
  tasks.each(edit clients, (player, client) => {
    if player == reader { read_until_idle(edit client) }
    if player == watcher { watch(edit client, began) }
    if player >= first_fan { keep_changing(edit client) }
  })
}

fn main() { with_broker(players, "2G", () => play()) }
