// Fills the built broker's store with friends, and checks that a player can still block and
// unfriend once it has no room for more. It can take over three minutes.
import ../test/support/broker { Client, name_of, sign_in, try_sign_in, with_broker }

const players = 10_000
const early_players = 10

// Signs in one player after another to add friends, until the broker has no room for one.
fn nearly_fill_store(edit victim: Client, edit early: List<Client>) {
  for player in early_players..players {
    var client = try_sign_in(player) else return
    if client.add_contacts("friend", 100) is not :enough { return }
    victim.request(["ping"])
    for edit idle in early { idle.request(["ping"]) }
  }
}

// Returns as soon as the store refuses a friend. They're sent singly, since a batch takes memory
// that's free again afterward. A client that's dropped doesn't show that the store is full, so the
// next one carries on.
fn fill_store(edit early: List<Client>) {
  for edit client in early {
    for i in 0..1000 {
      match client.add_contacts("friend", 1, first: i) {
        :enough => {}
        :dropped => break
        :refused => return
      }
    }
  }

  panic("the store never filled")
}

fn play() {
  // The broker may stop signing players in before the store is full, so a few sign in beforehand.
  var victim = sign_in(0), early = List.filled_by(early_players - 1, i => sign_in(i + 1))
  victim.request(["friend someone"])
  nearly_fill_store(edit victim, edit early)
  fill_store(edit early)

  victim.request(List.filled_by(20, i => "block {name_of(i + early_players)}"))
  victim.request(["unfriend someone"])
}

fn main() { with_broker(players, "16M", () => play()) }
