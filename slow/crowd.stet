// Has a crowd of mutual friends arrive together and then leave together, as when a proxy restarts,
// and checks that none is dropped or left online. Saving their friends takes a few minutes.
import tasks
import ../test/support/broker { name_of, presence, sign_in, with_broker }

const players = 1001

fn befriend_everyone(player: Int) {
  others = List.filled_by(players, i => i).filter(other => other != player)
  var client = sign_in(player)
  client.request(others.map(other => "friend {name_of(other)}"))
}

fn come_and_go() {
  var crowd = List.filled_by(players, player => sign_in(player))
  tasks.each(edit crowd, (_, client) => client.request([presence(), "ping"]))
}

fn play() {
  _ = tasks.map_index(players, max_tasks: 50, player => befriend_everyone(player))
  come_and_go()
  _ = tasks.sleep(10s)

  var watcher = sign_in(0)
  watcher.request([presence()])
  for friend in 1..players { watcher.await_line("notice {name_of(friend)} offline") }
}

fn main() { with_broker(players, "2G", () => play()) }
