// Fills the built broker's memory, and checks that a player who leaves is still seen to. It takes
// a minute or two.
import ../test/support/broker { Client, name_of, presence, sign_in, try_sign_in, with_broker }

const players = 20_000

// There are enough watchers that telling them would take more room than leaving frees.
const watchers = 4
const hider = watchers
const leaver = watchers + 1
const cast_size = watchers + 2
const fillers = 7

// Returns the clients that filled it last, which hold some of that memory.
fn fill_memory(edit cast: List<Client>) -> List<Client> {
  // The broker stops signing players in some way short of its limit, so a few sign in beforehand.
  var early = List.filled_by(fillers, i => sign_in(cast_size + i))
  for player in cast_size + fillers..players {
    var client = try_sign_in(player) else break
    _ = client.add_contacts("block", 50)
    if player % 100 == 0 {
      for edit idle in early { idle.request(["ping"]) }
      for edit idle in cast { idle.request(["ping"]) }
    }
  }

  var is_full = false
  for edit client in early {
    if client.add_contacts("block", 1000) is not :enough
        or client.add_contacts("friend", 1000) is not :enough {
      is_full = true
    }
  }

  if not is_full { panic("the broker's memory never filled") }
  early
}

fn check_leaving(edit cast: List<Client>) {
  _ = cast.remove(leaver)
  for watcher in 0..watchers { cast[watcher].await_line("notice {name_of(leaver)} offline") }

  cast[hider].request([presence(privacy: "invisible")])
  for watcher in 0..watchers { cast[watcher].await_line("notice {name_of(hider)} offline") }
}

fn play() {
  var cast = List.filled_by(cast_size, player => sign_in(player))
  for player in [hider, leaver] {
    cast[player].request(List.filled_by(watchers, i => "friend {name_of(i)}") + [presence()])
  }

  for watcher in 0..watchers {
    cast[watcher].request([
      "friend {name_of(hider)}",
      "friend {name_of(leaver)}",
      presence(),
      "ping",
    ])
  }

  _still_online = fill_memory(edit cast)
  check_leaving(edit cast)
}

fn main() { with_broker(players, "16M", () => play()) }
