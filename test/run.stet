// Runs the built broker on real sockets, at its largest sizes.
//
// There are 1,000 players in parties of 8, and one more party of 8, whose members each have all of
// them as friends, and 1,000 blocks. Every list of maps is as long as it may be.
import tasks
import ./support/broker { Client, name_of, presence, sign_in, with_broker }

const party_size = 8
const fans = 1000
const players = party_size + fans

// The player's party shares all of its maps, but has only the last in common with the other side.
fn presence_of(player: Int, privacy: Str) -> Text {
  first = player - player % party_size
  party = List.filled_by(party_size, i => name_of(first + i))
  side = if player < party_size { "a" } else { "b" }
  maps = List.filled_by(255, i => "{side}{i.zero_pad(63)}").join(",")
  presence(party: party, maps: "{maps},dust", privacy: privacy)
}

fn contacts_of(player: Int) -> List<Text> {
  if player >= party_size {
    return List.filled_by(party_size, i => "friend {name_of(i)}")
  }

  List.filled_by(fans, i => "friend {name_of(party_size + i)}")
    + List.filled_by(1000, i => "block {name_of(players + i)}")
}

fn timed<E>(what: Literal, work: fn() fails E) {
  began = Clock.monotonic()
  work()
  Console.print("{what}: {Clock.monotonic() - began}")
}

// Checks that the first players are each told that they make up a party.
fn check_party(edit clients: List<Client>, size: Size) {
  names = List.filled_by(size, i => name_of(i)).join(",")
  for member in 0..size { clients[member].await_line("party {names} raid") }
}

// The member who was removed lists all the others again. Only the first party are his friends.
fn ask_who_is_missing(edit clients: List<Client>) {
  asker = 2 * party_size - 1
  clients[asker].request([presence(party: List.filled_by(asker, i => name_of(i)))])

  reasons = List.filled_by(asker, i => {
    "{name_of(i)}={if i < party_size { "elsewhere" } else { "offline" }}"
  })

  for reply in clients[asker].replies_to(List.filled(2000, "missing")) {
    if reply != "ok {reasons.join(" ")}" { panic("got {reply}") }
  }
}

fn play() {
  timed("saving contacts", () => {
    _ = tasks.map_index(players, max_tasks: 100, player => {
      var client = sign_in(player)
      client.request(contacts_of(player))
    })
  })

  var clients = List.filled_by(players, player => sign_in(player))
  timed("publishing", () => {
    for player, edit client in clients { client.request([presence_of(player, "closed")]) }
  })

  timed("opening", () => {
    for player, edit client in clients {
      if player > 0 { client.request([presence_of(player, "open")]) }
    }
  })

  for edit client in clients { client.request(["ping", "ping"]) }

  for (privacy, answer) in [("open", "joinable"), ("closed", "unavailable"), ("open", "joinable")] {
    timed("one change, told to 1,000 watchers", () => {
      clients[0].request([presence_of(0, privacy)])
      for fan in party_size..players {
        for star in 0..party_size { clients[fan].await_line("notice {name_of(star)} {answer}") }
      }
    })
  }

  timed("the largest join, told to 1,000 watchers", () => {
    clients[0].request(["join {name_of(party_size)}"])
    check_party(edit clients, 2 * party_size)
    for fan in 2 * party_size..players {
      for star in 0..party_size { clients[fan].await_line("notice {name_of(star)} full") }
    }
  })

  for edit client in clients { client.request(["ping"]) }
  timed("removing a member", () => {
    last = 2 * party_size - 1
    clients[0].request(["remove {name_of(last)}"])
    check_party(edit clients, last)
    clients[last].await_line("party {name_of(last)} raid")
  })

  timed(
    "the longest list of missing companions, 2,000 times",
    () => ask_who_is_missing(edit clients),
  )
}

fn main() { with_broker(players, "2G", () => play()) }
