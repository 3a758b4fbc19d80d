// Checks that one player who signs in over and over can't take every connection from the others.
import tasks
import ./support/broker { Client, name_of, presence, sign_in, with_broker }

// With this much memory, the broker has room for 64 connections.
const memory = "64M"

fn play() {
  var first = sign_in(0), flood = List<Client>()
  first.request(List.filled(50, presence()))

  // Each of these has to wait its turn to publish, and is replaced as it waits.
  for _ in 0..100 {
    var client = broker.connect()
    client.send(["hello token-of-{name_of(0)}", presence()])
    flood.push(client)
    _ = tasks.sleep(5ms)
  }

  _others = List.filled_by(32, i => sign_in(i + 1))
}

fn main() { with_broker(33, memory, () => play()) }
