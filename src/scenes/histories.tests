// Plays generated histories on the whole broker, and compares every line with the model.
import server/scenarios { close, power_loss, start, wait }
import ../contacts { Action }
import ../model { Group, Look, Model, Person, Who }
import ../main { with_server }
import ./clients { publish, send, sign_in }

with scenarios

type Move =
  | regroup(Group)  // Each of these publishes the group as their party.
  | change_look(Who, Look)
  | keep_party(Who, Look)  // The same, with `party=*`.
  | join(Who, Who)
  | remove(Who, Who?)      // With none, they leave.
  | ask(Who, Action, Who)  // A player who is offline signs in just for this.
  | disconnect(Who)
  | reconnect(Who)
  | power_cut

type Moves = List<Move> where it.size <= 12

type Game { model: Model = Model() }

fn publish_line(person: Person, keeps_party: Bool = false) -> Text {
  publish(
    party: if keeps_party { "*" } else { person.party.map(who => "{who.name}").join(",") },
    mode: person.mode.name,
    version: person.version(),
    maps: person.maps().join(","),
    privacy: person.privacy().name,
  )
}

// The lines that a player is due. One who is offline or hasn't published gets none.
fn Game.due(edit self, who: Who) -> List<Text> {
  if not @model.is_online(who) { return [] }
  var lines = List<Text>()
  if @model.due_party(who) is some(line) { lines.push(line) }
  for (name, answer) in @model.due_notices(who) { lines.push("notice {name} {answer.name}") }

  lines
}

fn Game.check_everyone(edit self) {
  for who in Who.all {
    if @model.is_online(who) {
      expect send(who.name, "ping") == (@due(who) + ["ok"]).join("\n")
    }
  }
}

fn Game.request(edit self, who: Who, line: Str, reply: Text = "ok") {
  expect send(who.name, line) == ([reply] + @due(who)).join("\n")
  @check_everyone()
}

fn Game.publish(edit self, who: Who) {
  if @model.is_online(who) { @request(who, publish_line(@model.people[who])) }
}

fn Game.disconnect(edit self, who: Who) {
  if @model.is_online(who) { close(who.name) }
  @model.set_online(who, false)
}

fn Game.play(edit self, move: Move) {
  match move {
    :regroup(group) => for who in group {
      @model.people[who].party = Set.of(group)
      @publish(who)
    }
    :change_look(who, look) => {
      @model.people[who].set_look(look)
      @publish(who)
    }
    :keep_party(who, look) => if @model.is_online(who) {
      @model.people[who].set_look(look)
      @request(who, publish_line(@model.people[who], keeps_party: true))
    }
    :join(who, friend) => if @model.is_online(who) {
      reply = @model.join(who, friend)
      @request(who, "join {friend.name}", reply)
    }
    :remove(who, companion) => if @model.is_online(who) {
      reply = @model.remove(who, companion)
      @request(who, if companion is some(other) { "remove {other.name}" } else { "leave" }, reply)
    }
    :ask(who, action, other) => {
      if not @model.is_online(who) { sign_in(who.name) }
      reply = @model.change_contact(who, action, other)
      @request(who, "{action.name} {other.name}", reply)
      @request(who, "friends", @model.list_contacts(who, :friend))
      @request(who, "blocks", @model.list_contacts(who, :blocked))
      if not @model.is_online(who) { close(who.name) }
    }
    :disconnect(who) => {
      @disconnect(who)
      wait(100ms)
      @check_everyone()
    }
    :reconnect(who) => {
      @play(:disconnect(who))
      sign_in(who.name)
      @model.set_online(who, true)
      @publish(who)
    }
    :power_cut => {
      power_loss()
      for who in Who.all { @disconnect(who) }
      start([])
      for who in Who.all { @play(:reconnect(who)) }
    }
  }
}

// The model knows nothing of a player who is invisible, or of who blocked whom, beyond what the
// spec allows. So this also fails if any reply or notice gives those away.
test "every line that the broker sends is the one that the model expects" (moves: Moves) {
  set_time_limit(120s)
  with_server(() => {
    var game = Game {}
    for who in Who.all {
      sign_in(who.name)
      for friend, _ in game.model.people[who].relations {
        expect send(who.name, "friend {friend.name}") == "ok"
      }

      close(who.name)
    }

    for who in Who.all { game.play(:reconnect(who)) }
    for move in moves {
      game.play(move)
      for who in game.model.online() { expect send(who.name, "missing") == game.model.missing(who) }
    }
  })
}
