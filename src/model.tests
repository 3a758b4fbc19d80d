// A model of the spec, which generated histories are checked against. It's written from SPEC.md,
// README.md and NOTES.md, and calls none of the broker's code.
import ./contacts { Action, Relation }
import ./joining { Answer }
import ./names { Name }
import ./players { Privacy }

// With so few players and choices, random steps often meet.
pub type Who = ann | bo | cy | di | eve

pub fn Who.player_name(self) -> Name { Name.of(@name) else panic("each case is a valid name") }

pub type Look = usual | duo | trio | old_version | other_map | both_maps | privacy(Privacy)
pub type Group = List<Who> where it.size <= 3

pub data Person {
  is_online: Bool = false,
  party: Set<Who>,
  look: Look = :usual,
  mode: GameMode = :squad,
  was_moved: Bool = false,
  relations: Map<Who, Relation>,
}

fn Person.is_visible(self) -> Bool { @is_online and @look != :privacy(:invisible) }

pub table GameMode | places: Int {
  duo              | 2
  trio             | 3
  squad            | 4
}

pub fn Person.set_look(edit self, look: Look) {
  @look = look
  @mode = match look {
    :duo => :duo
    :trio => :trio
    else => :squad
  }
}

pub fn Person.version(self) -> Text {
  if @look is :old_version { "1" } else { "2" }
}

pub fn Person.privacy(self) -> Privacy {
  if @look is :privacy(choice) { choice } else { :open }
}

pub fn Person.maps(self) -> List<Text> {
  match @look {
    :other_map => ["port"]
    :both_maps => ["dust", "port"]
    else => ["dust"]
  }
}

pub data Model {
  people: Map<Who, Person>,

  // What each watcher's connection was last told about each friend.
  told: Map<(Who, Who), Answer> = Map(),
}

// Everyone starts out offline, alone, and friends with everyone else.
pub fn Model.new() -> Model {
  people = Map.of(Who.all, who => {
    relations = Map.of(Who.all.filter(other => other != who), other => (other, Relation.friend))
    (who, Person { party: Set.of([who]), relations })
  })

  Model { people }
}

pub fn Model.is_online(self, who: Who) -> Bool { @people[who].is_online }

pub fn Model.online(self) -> List<Who> { Who.all.filter(who => @is_online(who)) }

// What was sent or due on the player's earlier connection is forgotten.
pub fn Model.set_online(edit self, who: Who, is_online: Bool) {
  @people[who].is_online = is_online
  @people[who].was_moved = false
  @told.retain((pair, _) => pair.0 != who)
}

// ## Answers and notices

fn Model.expected(self, watcher: Who, friend: Who) -> Answer {
  if not @people[friend].is_visible() or @people[friend].relations.get(watcher) != some(:friend) {
    return :offline
  }

  newcomers = @people[watcher].party
  hosts = @people[friend].party
  if newcomers == hosts { return :together }

  for who in newcomers {
    if @people[who].party != newcomers { return :unavailable }
    if who != watcher and not @people[who].is_visible() { return :unavailable }
  }

  for who in hosts {
    host = @people[who]
    if host.party != hosts or not host.is_visible() or host.look == :privacy(:closed) {
      return :unavailable
    }

    has_stranger = newcomers.any(newcomer => host.relations.get(newcomer) != some(:friend))
    if host.look == :privacy(:friends) and has_stranger { return :unavailable }
  }

  everyone = newcomers.union(hosts)
  for who in everyone {
    for other, relation in @people[who].relations {
      if relation is :blocked and everyone.has(other) { return :unavailable }
    }
  }

  if hosts.any(who => @people[who].mode.places < everyone.size) { return :full }
  if 0 < everyone.count(who => @people[who].look is :old_version) < everyone.size {
    return :version
  }

  for map in ["dust", "port"] {
    if everyone.all(who => @people[who].maps().has(map)) { return :joinable }
  }

  :maps
}

// Returns the notices that a watcher is due, and records them.
pub fn Model.due_notices(edit self, watcher: Who) -> List<(Name, Answer)> {
  var changes = List<(Name, Answer)>()
  for friend in Who.all {
    if @people[watcher].relations.get(friend) != some(:friend) {
      @told.swap_remove((watcher, friend))
      continue
    }

    answer = @expected(watcher, friend)
    if @told.get((watcher, friend)) != answer { changes.push((friend.player_name(), answer)) }
    @told[(watcher, friend)] = answer
  }

  changes
}

// ## Friends and blocks

// Returns the reply.
pub fn Model.change_contact(edit self, who: Who, action: Action, other: Who) -> Text {
  if who == other { return "error yourself" }
  edit relations = @people[who].relations
  match (action, relations.get(other)) {
    (:friend, some(:blocked)) => return "error blocked_by_you"
    (:friend, _) => relations[other] = :friend
    (:block, _) => relations[other] = :blocked
    (:unfriend, some(:friend)) | (:unblock, some(:blocked)) => _ = relations.swap_remove(other)
    (:unfriend | :unblock, _) => {}
  }

  "ok"
}

// The reply to `friends` or `blocks`.
pub fn Model.list_contacts(self, who: Who, relation: Relation) -> Text {
  listed = Who.all.filter(other => @people[who].relations.get(other) == relation)
  "ok" + listed.map(other => " {other.name}").join("")
}

// ## Party requests, which each return their reply

pub fn Model.join(edit self, asker: Who, friend: Who) -> Text {
  if not @people[asker].is_visible() { return "error invisible" }
  if friend == asker { return "error yourself" }
  if @people[asker].relations.get(friend) != some(:friend) { return "error offline" }
  answer = @expected(asker, friend)
  if answer != :joinable { return "error {answer.name}" }

  before = copy @people
  everyone = before[asker].party.union(before[friend].party)
  for who in everyone {
    @people[who].party = everyone
    @people[who].was_moved = true
    if before[asker].party.has(who) { @people[who].mode = before[friend].mode }
  }

  "ok"
}

fn Model.have_a_block(self, one: Who, other: Who) -> Bool {
  [(one, other), (other, one)].any(((by, on)) => @people[by].relations.get(on) == some(:blocked))
}

fn Model.is_skipped(self, asker: Who, companion: Who) -> Bool {
  if not @have_a_block(asker, companion) { return false }
  for who in @people[asker].party.difference(Set.of([asker, companion])) {
    member = @people[who]
    if not member.is_visible() or member.party != @people[asker].party { continue }
    if [asker, companion].all(one => not @have_a_block(who, one)) { return false }
  }

  true
}

// With no companion, this is `leave`.
pub fn Model.remove(edit self, asker: Who, companion: Who?) -> Text {
  sender = copy @people[asker]
  if not sender.is_visible() { return "error invisible" }
  if companion == asker { return "error yourself" }
  leaver = companion else asker
  if not sender.party.has(leaver) { return "error not_in_party" }

  skipped = sender.party.filter(who => @is_skipped(asker, who))
  for who in sender.party {
    edit person = @people[who]
    if not person.is_online or person.party != sender.party { continue }
    if skipped.has(who) { continue }
    person.party.retain(member => (member == leaver) == (who == leaver))
    if person.party != sender.party { person.was_moved = true }
  }

  "ok"
}

// Returns the party line that a player is due, and records that they've had it.
pub fn Model.due_party(edit self, who: Who) -> Text? {
  edit person = @people[who]
  if not replace(edit person.was_moved, false) { return none }
  members = Who.all.filter(member => person.party.has(member)).map(member => "{member.name}")
  "party {members.join(",")} {person.mode.name}"
}

// ## The reply to `missing`

pub fn Model.missing(self, asker: Who) -> Text {
  var reply = "ok"
  for who in Who.all {
    if who == asker or not @people[asker].party.has(who) { continue }
    companion = @people[who]
    relation = companion.relations.get(asker)
    seems_online = companion.is_visible() and relation != some(:blocked)
    if seems_online and companion.party == @people[asker].party { continue }
    reason = if seems_online and relation == some(:friend) { "elsewhere" } else { "offline" }
    reply.add(" {who.name}={reason}")
  }

  reply
}
