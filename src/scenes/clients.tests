// What the scenes share: the steps that a client can take, and checks on what it gets.
import server/scenarios { checkpoint, write_bytes, write_bytes_until }

pub const players: List<Text> = ["ann", "bo", "cy", "di"]

// ## One client

pub fn hello(name: Str) -> Text { "hello the-secret-token-of-{name}" }

// Sends a line on the named connection, which stays open, and returns the lines that then arrive.
pub fn send(connection: Str, line: Str) -> Text {
  write_bytes(connection, "{line}\n", 5s).bytes().utf8_lossy().trim_end()
}

// Returns the lines that have arrived without being asked for.
pub fn receive(connection: Str) -> Text {
  write_bytes(connection, "", 200ms).bytes().utf8_lossy().trim_end()
}

// Sends a line, and returns all that arrives until the connection is quiet.
pub fn send_and_listen(connection: Str, line: Str) -> Text {
  "{send(connection, line)}\n{receive(connection)}".trim_end()
}

// Sends a request many times over, and returns how many milliseconds it takes to get every reply.
pub fn time_flood(connection: Str, line: Str, count: Size, each_reply: Str = "ok") -> Int {
  since = checkpoint()
  replies = "{each_reply}\n".repeat(count)
  flood = "{line}\n".repeat(count)
  reply = write_bytes_until(connection, flood, 30s, reply => reply.bytes().size >= replies.size)
  expect reply.bytes() == replies
  checkpoint().at - since.at
}

// Signs a player in, on a connection that has their name.
pub fn sign_in(name: Str) { expect send(name, hello(name)) == "ok {name}" }

pub fn publish(
  party: Str = "",
  mode: Str = "squad",
  version: Str = "1",
  maps: Str = "dust",
  privacy: Str = "open",
) -> Text {
  "publish party={party} mode={mode} version={version} maps={maps} privacy={privacy}"
}

// Signs a player in, makes their friends and publishes. Their own first notices are discarded.
pub fn arrive(name: Str, friends: List<Text>, presence: Text = publish()) {
  sign_in(name)
  for friend in friends { expect send(name, "friend {friend}") == "ok" }
  expect send(name, presence).starts_with("ok")
}

// ## Ann, Bo, Cy and Di together

// Ann, Bo, Cy and Di arrive as each other's friends, and read their notices. Those who aren't given
// a line publish the usual one.
pub fn gather(lines: List<(Text, Text)> = []) {
  chosen = Map.of_pairs(lines)
  for name in players {
    arrive(name, players.filter(other => other != name), chosen.get(name) else publish())
  }

  for name in players { _ = receive(name) }
}

// Sends a request that should succeed, and has everyone who is listed read their lines.
pub fn settle(sender: Str, line: Str, readers: List<Text> = players) {
  expect send(sender, line).lines().has("ok")
  for name in readers { _ = receive(name) }
}

// Sends a request, and checks all that each player then gets. One who isn't listed gets nothing.
pub fn exchange(sender: Str, line: Str, heard: List<(Text, Text)>) {
  expected = Map.of_pairs(heard)
  expect send(sender, line) == expected[sender]
  for name in players {
    if name != sender { expect receive(name) == (expected.get(name) else "") }
  }
}

// Sends a request that gets a reply, and causes no other line.
pub fn quietly(sender: Str, line: Str, reply: Str) { exchange(sender, line, [(sender, reply)]) }

// ## Filling a connection

pub fn count_replies(heard: [u8]) -> Int {
  heard.split('\n').filter(line => line.starts_with("ok")).size
}

// The broker's sends only wait once 64 KB is unread. With these 100 blocks, each reply to `blocks`
// is over 3 KB, so 20 of those fill the connection of a client that doesn't read them.
pub fn make_long_list_of_blocks(connection: Str) {
  blocks = List.filled_by(100, i => "block {i.zero_pad(32)}\n").join("")
  heard = write_bytes_until(connection, blocks, 30s, reply => count_replies(reply.bytes()) == 100)
  expect count_replies(heard.bytes()) == 100
}

// Leaves the broker waiting to send on this connection, until its client next reads.
pub fn fill_connection(connection: Str) {
  make_long_list_of_blocks(connection)
  _ = write_bytes(connection, "blocks\n".repeat(100), 0s)
}
