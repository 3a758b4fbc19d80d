// Plays generated histories on a Hub, and compares the notices with a model of the spec.
import ./board { Board }
import ./contacts { Relation }
import ./players { Privacy }

// With so few players and choices, random steps often meet.
type Who = ann | bo | cy | di | eve

fn Who.player_name(self) -> Name { Name.of(@name) else panic("each case is a valid name") }

type Look = usual | duo | trio | old_version | other_map | both_maps | privacy(Privacy)
type Group = List<Who> where it.size <= 3

type Step =
  | regroup(Group)           // Each of these publishes the group as their party.
  | claim_party(Who, Group)  // Only one does.
  | change_look(Who, Look)
  | relate(Who, Who, Relation?)
  | disconnect(Who)
  | reconnect(Who)

type Steps = List<Step> where it.size <= 24

// ## The model

data Person {
  is_online: Bool = true,
  party: Set<Who>,
  look: Look = :usual,
  relations: Map<Who, Relation>,
}

fn Person.is_visible(self) -> Bool { @is_online and @look != :privacy(:invisible) }

table places_of(look: Look) -> Int {
  :duo  => 2
  :trio => 3
  else  => 4
}

fn maps_of(look: Look) -> List<Text> {
  match look {
    :other_map => ["port"]
    :both_maps => ["dust", "port"]
    else => ["dust"]
  }
}

// This is written from SPEC.md and NOTES.md, and calls none of the broker's code.
fn expected(people: Map<Who, Person>, watcher: Who, friend: Who) -> Answer {
  if not people[friend].is_visible() or people[friend].relations.get(watcher) != some(:friend) {
    return :offline
  }

  newcomers = people[watcher].party
  hosts = people[friend].party
  if newcomers == hosts { return :together }

  for who in newcomers {
    if people[who].party != newcomers { return :unavailable }
    if who != watcher and not people[who].is_visible() { return :unavailable }
  }

  for who in hosts {
    host = people[who]
    if host.party != hosts or not host.is_visible() or host.look == :privacy(:closed) {
      return :unavailable
    }

    has_stranger = newcomers.any(newcomer => host.relations.get(newcomer) != some(:friend))
    if host.look == :privacy(:friends) and has_stranger { return :unavailable }
  }

  everyone = newcomers.union(hosts)
  for who in everyone {
    for other, relation in people[who].relations {
      if relation is :blocked and everyone.has(other) { return :unavailable }
    }
  }

  if hosts.any(who => places_of(people[who].look) < everyone.size) { return :full }
  if 0 < everyone.count(who => people[who].look is :old_version) < everyone.size { return :version }
  for map in ["dust", "port"] {
    if everyone.all(who => maps_of(people[who].look).has(map)) { return :joinable }
  }

  :maps
}

// ## The real thing

// A Hub, with the people who use it and what each connection has been told.
type World {
  people: Map<Who, Person> = Map(),
  hub: Hub = Hub {},
  logins: Map<Who, Login> = Map(),
  boards: Map<Who, Board> = Map(),
}

// Everyone starts out online, alone, and friends with everyone else.
fn World.new() -> World {
  var world = World {}
  for who in Who.all {
    relations = Map.of(Who.all.filter(other => other != who), other => (other, Relation.friend))
    world.people[who] = Person { party: Set.of([who]), relations }
    world.play(:reconnect(who))
  }

  world
}

fn Person.contacts(self) -> Frozen<Contacts> {
  pairs = @relations.map((other, relation) => (other.player_name(), relation))
  Frozen.of(Contacts { relations: Map.of_pairs(pairs) })
}

fn Person.presence(self) -> Frozen<Presence> {
  Frozen.of(Presence {
    party: @party.map(who => who.player_name()).sorted(),
    places: places_of(@look),
    version: if @look is :old_version { "1" } else { "2" },
    maps: Set.of(maps_of(@look)),
    privacy: if @look is :privacy(choice) { choice } else { :open },
  })
}

fn World.publish(edit self, who: Who) {
  var tx = Tx.for_test()
  if @people[who].is_online { @hub.publish(edit tx, @logins[who], @people[who].presence()) }
}

fn World.play(edit self, step: Step) {
  var tx = Tx.for_test()
  match step {
    :regroup(group) => for who in group { @play(:claim_party(who, group)) }
    :claim_party(who, group) => {
      @people[who].party = Set.of(group + [who])
      @publish(who)
    }
    :change_look(who, look) => {
      @people[who].look = look
      @publish(who)
    }
    :relate(who, other, latest) => {
      if who == other { return }
      @people[who].relations.swap_remove(other)
      if latest is some(relation) { @people[who].relations[other] = relation }
      @hub.set_contacts(edit tx, who.player_name(), @people[who].contacts())
    }
    :disconnect(who) => {
      @people[who].is_online = false
      @hub.sign_out(edit tx, @logins[who])
    }
    :reconnect(who) => {
      @people[who].is_online = true
      @logins[who] = @hub.sign_in(edit tx, who.player_name(), @people[who].contacts())
      @boards[who] = Board()
      @publish(who)
    }
  }
}

fn World.notices(edit self, who: Who) -> List<(Name, Answer)> {
  if not @people[who].is_online { return [] }
  news = @hub.take_news(@logins[who])
  @boards[who].catch_up(news)
}

// ## Tests

test "each watcher is told exactly the changes in the model's answers" (steps: Steps, slow: Who) {
  var world = World(), told = Map<(Who, Who), Answer>()
  for index, step in steps {
    world.play(step)
    if step is :reconnect(who) { told.retain((pair, _) => pair.0 != who) }
    for watcher in Who.all {
      // One watcher falls behind, and catches up only now and then.
      if not world.people[watcher].is_online or (watcher == slow and index % 4 != 3) { continue }

      var changes = List<(Name, Answer)>()
      for friend in Who.all {
        if world.people[watcher].relations.get(friend) != some(:friend) {
          told.swap_remove((watcher, friend))
          continue
        }

        answer = expected(world.people, watcher, friend)
        if told.get((watcher, friend)) != answer { changes.push((friend.player_name(), answer)) }
        told[(watcher, friend)] = answer
      }

      expect world.notices(watcher) == changes
    }
  }
}

// Ann goes invisible in one world, and carries on playing. In the other she leaves at that moment.
test "nobody can tell an invisible player from an offline one" (before: Steps, after: Steps) {
  var hiding = World()
  for step in before { hiding.play(step) }
  var gone = copy hiding
  hiding.play(:change_look(:ann, :privacy(:invisible)))
  gone.play(:disconnect(:ann))

  for step in after {
    // She may do anything but become visible.
    hiding.play(
      if step is :change_look(:ann, _) { :change_look(:ann, :privacy(:invisible)) } else { step }
    )
    if step is not :reconnect(:ann) { gone.play(step) }
    for watcher in [Who.bo, :cy, :di, :eve] {
      if not gone.people[watcher].is_online { continue }
      expect hiding.hub.has_news(hiding.logins[watcher]) == gone.hub.has_news(gone.logins[watcher])
      expect hiding.notices(watcher) == gone.notices(watcher)
    }
  }
}

test "an invisible player's friends aren't woken by her companion" {
  var world = World()
  world.play(:regroup([:ann, :bo]))
  world.play(:relate(:bo, :cy, none))
  world.play(:change_look(:ann, :privacy(:invisible)))
  _ = world.notices(:cy)

  world.play(:change_look(:bo, :other_map))
  expect not world.hub.has_news(world.logins[:cy])
}

test "contacts that haven't changed wake nobody" {
  var world = World()
  for who in Who.all { _ = world.notices(who) }

  world.play(:relate(:ann, :bo, :friend))
  expect not world.hub.has_news(world.logins[each(Who.all)])
}

test "a connection that has been replaced can't touch the new one" {
  var world = World(), tx = Tx.for_test()
  replaced = copy world.logins[:ann]
  world.play(:reconnect(:ann))
  _ = world.notices(:bo)

  expect world.hub.publish(edit tx, replaced, world.people[:bo].presence()) fails Replaced {}
  expect world.hub.take_news(replaced) fails Replaced {}
  world.hub.sign_out(edit tx, replaced)
  expect world.notices(:bo).is_empty()
  expect world.notices(:ann).size == 4
}
