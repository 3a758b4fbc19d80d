// Fills the built broker's store with friends, and checks that a player can still block and
// unfriend once it has no room for more. It takes a minute or two.
import ../test/support/broker { Client, name_of, sign_in, try_sign_in, with_broker }

const players = 10_000
const early_players = 10

// Returns false if the store had no room for one of them.
fn add_friends(edit client: Client, count: Size) -> Bool {
  for i in 0..count {
    if client.replies_to(["friend {name_of(players + i)}"]) != ["ok"] { return false }
  }

  true
}

fn check_reserve(edit client: Client) {
  client.request(List.filled_by(20, i => "block {name_of(i + early_players)}"))
  client.request(["unfriend someone"])
}

fn play() {
  // The broker may stop signing players in before the store is full, so a few sign in beforehand.
  var victim = sign_in(0), early = List.filled_by(early_players - 1, i => sign_in(i + 1))
  victim.request(["friend someone"])
  for player in early_players..players {
    var client = try_sign_in(player) else break
    if not add_friends(edit client, 100) { return check_reserve(edit victim) }
    victim.request(["ping"])
    for edit idle in early { idle.request(["ping"]) }
  }

  for edit client in early {
    if not add_friends(edit client, 1000) { return check_reserve(edit victim) }
  }

  panic("the store never filled")
}

fn main() { with_broker(players, "16M", () => play()) }
