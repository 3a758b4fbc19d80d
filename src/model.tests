// A model of the spec, which generated histories are checked against.
import ./contacts { Relation }
import ./joining { Answer }
import ./names { Name }
import ./players { Privacy }

// With so few players and choices, random steps often meet.
pub type Who = ann | bo | cy | di | eve

pub fn Who.player_name(self) -> Name { Name.of(@name) else panic("each case is a valid name") }

pub type Look = usual | duo | trio | old_version | other_map | both_maps | privacy(Privacy)
pub type Group = List<Who> where it.size <= 3

pub data Person {
  is_online: Bool = true,
  party: Set<Who>,
  look: Look = :usual,
  mode: GameMode = :squad,
  was_moved: Bool = false,
  relations: Map<Who, Relation>,
}

fn Person.is_visible(self) -> Bool { @is_online and @look != :privacy(:invisible) }

pub table GameMode | places: Int {
  duo              | 2
  trio             | 3
  squad            | 4
}

pub fn Person.set_look(edit self, look: Look) {
  @look = look
  @mode = match look {
    :duo => :duo
    :trio => :trio
    else => :squad
  }
}

pub fn maps_of(look: Look) -> List<Text> {
  match look {
    :other_map => ["port"]
    :both_maps => ["dust", "port"]
    else => ["dust"]
  }
}

// This is written from SPEC.md and NOTES.md, and calls none of the broker's code.
fn expected(people: Map<Who, Person>, watcher: Who, friend: Who) -> Answer {
  if not people[friend].is_visible() or people[friend].relations.get(watcher) != some(:friend) {
    return :offline
  }

  newcomers = people[watcher].party
  hosts = people[friend].party
  if newcomers == hosts { return :together }

  for who in newcomers {
    if people[who].party != newcomers { return :unavailable }
    if who != watcher and not people[who].is_visible() { return :unavailable }
  }

  for who in hosts {
    host = people[who]
    if host.party != hosts or not host.is_visible() or host.look == :privacy(:closed) {
      return :unavailable
    }

    has_stranger = newcomers.any(newcomer => host.relations.get(newcomer) != some(:friend))
    if host.look == :privacy(:friends) and has_stranger { return :unavailable }
  }

  everyone = newcomers.union(hosts)
  for who in everyone {
    for other, relation in people[who].relations {
      if relation is :blocked and everyone.has(other) { return :unavailable }
    }
  }

  if hosts.any(who => people[who].mode.places < everyone.size) { return :full }
  if 0 < everyone.count(who => people[who].look is :old_version) < everyone.size { return :version }
  for map in ["dust", "port"] {
    if everyone.all(who => maps_of(people[who].look).has(map)) { return :joinable }
  }

  :maps
}

// ## Party requests, which each return their reply

pub fn join(edit people: Map<Who, Person>, asker: Who, friend: Who) -> Text {
  if not people[asker].is_visible() { return "error invisible" }
  if friend == asker { return "error yourself" }
  if people[asker].relations.get(friend) != some(:friend) { return "error offline" }
  answer = expected(people, asker, friend)
  if answer != :joinable { return "error {answer.name}" }

  before = copy people
  everyone = before[asker].party.union(before[friend].party)
  for who in everyone {
    people[who].party = everyone
    people[who].was_moved = true
    if before[asker].party.has(who) { people[who].mode = before[friend].mode }
  }

  "ok"
}

fn have_a_block(people: Map<Who, Person>, one: Who, other: Who) -> Bool {
  [(one, other), (other, one)].any(((by, on)) => people[by].relations.get(on) == some(:blocked))
}

fn is_skipped(people: Map<Who, Person>, asker: Who, companion: Who) -> Bool {
  if not have_a_block(people, asker, companion) { return false }
  for who in people[asker].party.difference(Set.of([asker, companion])) {
    member = people[who]
    if not member.is_visible() or member.party != people[asker].party { continue }
    if [asker, companion].all(one => not have_a_block(people, who, one)) { return false }
  }

  true
}

// With no companion, this is `leave`.
pub fn remove(edit people: Map<Who, Person>, asker: Who, companion: Who?) -> Text {
  sender = copy people[asker]
  if not sender.is_visible() { return "error invisible" }
  if companion == asker { return "error yourself" }
  leaver = companion else asker
  if not sender.party.has(leaver) { return "error not_in_party" }

  skipped = sender.party.filter(who => is_skipped(people, asker, who))
  for who in sender.party {
    edit person = people[who]
    if not person.is_online or person.party != sender.party { continue }
    if skipped.has(who) { continue }
    person.party.retain(member => (member == leaver) == (who == leaver))
    if person.party != sender.party { person.was_moved = true }
  }

  "ok"
}

// Returns the party line that a player is due, and records that they've had it.
pub fn Person.due_party(edit self) -> Text? {
  if not replace(edit @was_moved, false) { return none }
  members = Who.all.filter(who => @party.has(who)).map(who => "{who.name}")
  "party {members.join(",")} {@mode.name}"
}

// ## The reply to `missing`

pub fn missing(people: Map<Who, Person>, asker: Who) -> Text {
  var reply = "ok"
  for who in Who.all {
    if who == asker or not people[asker].party.has(who) { continue }
    companion = people[who]
    relation = companion.relations.get(asker)
    seems_online = companion.is_visible() and relation != some(:blocked)
    if seems_online and companion.party == people[asker].party { continue }
    reason = if seems_online and relation == some(:friend) { "elsewhere" } else { "offline" }
    reply.add(" {who.name}={reason}")
  }

  reply
}

// ## Histories

// Everyone starts out online, alone, and friends with everyone else.
pub fn first_people() -> Map<Who, Person> {
  Map.of(Who.all, who => {
    relations = Map.of(Who.all.filter(other => other != who), other => (other, Relation.friend))
    (who, Person { party: Set.of([who]), relations })
  })
}

// What each watcher's connection was last told about each friend.
pub type Told = Map<(Who, Who), Answer>

// Returns the notices that a watcher is due, and records them.
pub fn due_notices(
  people: Map<Who, Person>,
  watcher: Who,
  edit told: Told,
) -> List<(Name, Answer)> {
  var changes = List<(Name, Answer)>()
  for friend in Who.all {
    if people[watcher].relations.get(friend) != some(:friend) {
      told.swap_remove((watcher, friend))
      continue
    }

    answer = expected(people, watcher, friend)
    if told.get((watcher, friend)) != answer { changes.push((friend.player_name(), answer)) }
    told[(watcher, friend)] = answer
  }

  changes
}
