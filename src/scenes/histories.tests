// Plays generated histories on the whole broker, and compares every line with the model.
import server/scenarios { close, power_loss, start, wait }
import ../contacts { Action, Relation }
import ../model { Group, Look, Person, Told, Who }
import ../main { with_server }
import ./clients { publish, send, sign_in }

with scenarios

type Move =
  | regroup(Group)  // Each of these publishes the group as their party.
  | change_look(Who, Look)
  | keep_party(Who, Look)  // The same, with `party=*`.
  | join(Who, Who)
  | remove(Who, Who?)      // With none, they leave.
  | ask(Who, Action, Who)  // A player who is offline signs in just for this.
  | disconnect(Who)
  | reconnect(Who)
  | power_cut

type Moves = List<Move> where it.size <= 12

type Game { people: Map<Who, Person>, told: Told = Map() }

fn publish_line(person: Person, keeps_party: Bool = false) -> Text {
  publish(
    party: if keeps_party { "*" } else { person.party.map(who => "{who.name}").join(",") },
    mode: person.mode.name,
    version: if person.look is :old_version { "1" } else { "2" },
    maps: model.maps_of(person.look).join(","),
    privacy: if person.look is :privacy(choice) { choice.name } else { "open" },
  )
}

// The lines that a player is due. One who is offline or hasn't published gets none.
fn Game.due(edit self, who: Who) -> List<Text> {
  if not @people[who].is_online { return [] }
  var lines = List<Text>()
  if @people[who].due_party() is some(line) { lines.push(line) }
  for (name, answer) in model.due_notices(@people, who, edit @told) {
    lines.push("notice {name} {answer.name}")
  }

  lines
}

fn Game.check_everyone(edit self) {
  for who in Who.all {
    if @people[who].is_online {
      expect send(who.name, "ping") == (@due(who) + ["ok"]).join("\n")
    }
  }
}

fn Game.request(edit self, who: Who, line: Str, reply: Text = "ok") {
  expect send(who.name, line) == ([reply] + @due(who)).join("\n")
  @check_everyone()
}

fn Game.publish(edit self, who: Who) {
  if @people[who].is_online { @request(who, publish_line(@people[who])) }
}

// Makes a change of contacts in the model, and returns the reply that README.md gives for it.
fn Game.relate(edit self, who: Who, action: Action, other: Who) -> Text {
  if who == other { return "error yourself" }
  edit relations = @people[who].relations
  match (action, relations.get(other)) {
    (:friend, some(:blocked)) => return "error blocked_by_you"
    (:friend, _) => relations[other] = :friend
    (:block, _) => relations[other] = :blocked
    (:unfriend, some(:friend)) | (:unblock, some(:blocked)) => _ = relations.swap_remove(other)
    (:unfriend | :unblock, _) => {}
  }

  "ok"
}

fn Game.listing(self, who: Who, relation: Relation) -> Text {
  listed = Who.all.filter(other => @people[who].relations.get(other) == relation)
  "ok" + listed.map(other => " {other.name}").join("")
}

fn Game.disconnect(edit self, who: Who) {
  if @people[who].is_online { close(who.name) }
  @people[who].is_online = false
  @people[who].was_moved = false
  @told.retain((pair, _) => pair.0 != who)
}

fn Game.play(edit self, move: Move) {
  match move {
    :regroup(group) => for who in group {
      @people[who].party = Set.of(group)
      @publish(who)
    }
    :change_look(who, look) => {
      @people[who].set_look(look)
      @publish(who)
    }
    :keep_party(who, look) => if @people[who].is_online {
      @people[who].set_look(look)
      @request(who, publish_line(@people[who], keeps_party: true))
    }
    :join(who, friend) => if @people[who].is_online {
      reply = model.join(edit @people, who, friend)
      @request(who, "join {friend.name}", reply)
    }
    :remove(who, companion) => if @people[who].is_online {
      reply = model.remove(edit @people, who, companion)
      @request(who, if companion is some(other) { "remove {other.name}" } else { "leave" }, reply)
    }
    :ask(who, action, other) => {
      if not @people[who].is_online { sign_in(who.name) }
      reply = @relate(who, action, other)
      @request(who, "{action.name} {other.name}", reply)
      @request(who, "friends", @listing(who, :friend))
      @request(who, "blocks", @listing(who, :blocked))
      if not @people[who].is_online { close(who.name) }
    }
    :disconnect(who) => {
      @disconnect(who)
      wait(100ms)
      @check_everyone()
    }
    :reconnect(who) => {
      @play(:disconnect(who))
      sign_in(who.name)
      @people[who].is_online = true
      @publish(who)
    }
    :power_cut => {
      power_loss()
      for who in Who.all { @disconnect(who) }
      start([])
      for who in Who.all { @play(:reconnect(who)) }
    }
  }
}

// The model knows nothing of a player who is invisible, or of who blocked whom, beyond what the
// spec allows. So this also fails if any reply or notice gives those away.
test "every line that the broker sends is the one that the model expects" (moves: Moves) {
  set_time_limit(120s)
  with_server(() => {
    var game = Game { people: model.first_people() }
    for who in Who.all {
      game.people[who].is_online = false
      sign_in(who.name)
      for friend, _ in game.people[who].relations {
        expect send(who.name, "friend {friend.name}") == "ok"
      }

      close(who.name)
    }

    for who in Who.all { game.play(:reconnect(who)) }
    for move in moves {
      game.play(move)
      for who in Who.all.filter(who => game.people[who].is_online) {
        expect send(who.name, "missing") == model.missing(game.people, who)
      }
    }
  })
}
