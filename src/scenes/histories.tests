// Plays generated histories on the whole broker, and compares every line with the model.
import server/scenarios { close, power_loss, start, wait }
import ../contacts { Action }
import ../hub { PartyChange }
import ../main { with_server }
import ../model { Model, Who }
import ../moves { Level, Move, play }
import ./clients { publish, send, sign_in }

with scenarios

type Moves = List<Move> where it.size <= 14

// Each player's connection has their name.
type BrokerLevel { connected: Set<Who> = Set() }

BrokerLevel is Level {
  fn sign_in(edit self, edit model: Model, who: Who) {
    play(edit model, edit self, :disconnect(who))
    sign_in(who.name)
    @connected.add(who)
  }

  fn sign_out(edit self, edit model: Model, who: Who) {
    if @connected.swap_remove(who) { close(who.name) }
    wait(100ms)
    check_everyone(edit model)
  }

  fn restart(edit self) {
    power_loss()
    for who in replace(edit @connected, Set()) { close(who.name) }
    start([])
  }

  fn publish(edit self, edit model: Model, who: Who, keeps_party: Bool) {
    person = model.people[who]
    line = publish(
      party: if keeps_party { "*" } else { person.party.map(member => "{member.name}").join(",") },
      mode: person.mode.name,
      version: person.version(),
      maps: person.maps().join(","),
      privacy: person.privacy().name,
    )
    request(edit model, who, line, "ok")
  }

  fn change_party(edit self, edit model: Model, who: Who, change: PartyChange, reply: Text) {
    line = match change {
      :join(friend) => "join {friend}"
      :leave => "leave"
      :remove(companion) => "remove {companion}"
    }

    request(edit model, who, line, reply)
  }

  // A player who is offline signs in just for this.
  fn change_contact(
    edit self,
    edit model: Model,
    who: Who,
    action: Action,
    other: Who,
    reply: Text,
  ) {
    if not model.is_online(who) { sign_in(who.name) }
    request(edit model, who, "{action.name} {other.name}", reply)
    request(edit model, who, "friends", model.list_contacts(who, :friend))
    request(edit model, who, "blocks", model.list_contacts(who, :blocked))
    if not model.is_online(who) { close(who.name) }
  }
}

// The lines that a player is due. One who is offline or hasn't published gets none.
fn due(edit model: Model, who: Who) -> List<Text> {
  if not model.is_online(who) { return [] }
  var lines = List<Text>()
  if model.due_party(who) is some(line) { lines.push(line) }
  for (name, answer) in model.due_notices(who) { lines.push("notice {name} {answer.name}") }
  lines
}

fn check_everyone(edit model: Model) {
  for who in model.online() {
    expect send(who.name, "ping") == (due(edit model, who) + ["ok"]).join("\n")
  }
}

fn request(edit model: Model, who: Who, line: Str, reply: Text) {
  expect send(who.name, line) == ([reply] + due(edit model, who)).join("\n")
  check_everyone(edit model)
}

// The model knows nothing of a player who is invisible, or of who blocked whom, beyond what the
// spec allows. So this also fails if any reply or notice gives those away.
test "every line that the broker sends is the one that the model expects" (moves: Moves) {
  set_time_limit(120s)
  with_server(() => {
    var model = Model(), level = BrokerLevel {}
    for who in Who.all {
      sign_in(who.name)
      for friend, _ in model.people[who].relations {
        expect send(who.name, "friend {friend.name}") == "ok"
      }

      close(who.name)
    }

    for who in Who.all { play(edit model, edit level, :reconnect(who)) }
    for move in moves {
      play(edit model, edit level, move)
      for who in model.online() { expect send(who.name, "missing") == model.missing(who) }
    }
  })
}
