// Plays generated histories on a Hub, and compares the notices with a model of the spec.
import shared_state
import tasks
import ./board { Board }
import ./connections
import ./contacts { Action, Relation, max_friends }
import ./model { Model, Person, Who }
import ./moves { Level, Move, play }
import ./players { Mode, Privacy, max_party_size }

type Moves = List<Move> where it.size <= 30

// A Hub, with what each player's connection holds.
type HubLevel {
  hub: Hub = Hub {},
  logins: Map<Who, Login> = Map(),
  boards: Map<Who, Board> = Map(),
  last_replies: Map<Who, Text> = Map(),
}

fn contacts_of(person: Person) -> Frozen<Contacts> {
  pairs = person.relations.map((other, relation) => (other.player_name(), relation))
  Frozen.of(Contacts { relations: Map.of_pairs(pairs) })
}

// With `party=*`, the request itself lists only the player.
fn publication_of(who: Who, person: Person, keeps_party: Bool) -> Publication {
  members: Set<Who> = if keeps_party { Set.of([who]) } else { person.party }
  presence = Presence {
    party: members.map(member => member.player_name()).sorted(),
    mode: Mode { name: person.mode.name, places: person.mode.places },
    version: person.version(),
    maps: Set.of(person.maps()),
    privacy: person.privacy(),
  }

  Publication { presence: Frozen.of(presence), keeps_party }
}

HubLevel is Level {
  // This replaces any earlier connection.
  fn sign_in(edit self, edit model: Model, who: Who) {
    var tx = Tx.for_test()
    @logins[who] = @hub.sign_in(edit tx, who.player_name(), contacts_of(model.people[who]))
    @boards[who] = Board()
  }

  fn sign_out(edit self, edit _model: Model, who: Who) {
    var tx = Tx.for_test()
    @hub.sign_out(edit tx, @logins[who])
  }

  fn restart(edit self) { @hub = Hub {} }

  fn publish(edit self, edit model: Model, who: Who, keeps_party: Bool) {
    var tx = Tx.for_test()
    publication = publication_of(who, model.people[who], keeps_party)
    expect @hub.publish(edit tx, @logins[who], publication) succeeds
  }

  fn change_party(edit self, edit _model: Model, who: Who, change: PartyChange, reply: Text) {
    var tx = Tx.for_test(), given = "ok"
    @hub.change_party(edit tx, @logins[who], change) catch e {
      given = match e {
        PartyRefusal(reason) => "error {reason.word()}"
        VoidLogin(_) => panic("only a player who is online makes a party request")
      }
    }

    expect given == reply
    @last_replies[who] = given
  }

  // The rules for contacts aren't the hub's, so it's just given the model's.
  fn change_contact(
    edit self,
    edit model: Model,
    who: Who,
    _action: Action,
    _other: Who,
    _reply: Text,
  ) {
    @set_contacts(who, model.people[who])
  }
}

fn HubLevel.set_contacts(edit self, who: Who, person: Person) {
  var tx = Tx.for_test()
  @hub.set_contacts(edit tx, who.player_name(), contacts_of(person))
}

// A Hub, beside the model of it.
type World { model: Model = Model(), level: HubLevel = HubLevel {} }

fn World.new() -> World {
  var world = World {}
  for who in Who.all { world.play(:reconnect(who)) }
  world
}

fn World.play(edit self, move: Move) { play(edit @model, edit @level, move) }

fn World.has_news(self, who: Who) -> Bool { @level.hub.has_news(@level.logins[who]) }

fn World.notices(edit self, who: Who) -> List<(Name, Answer)> {
  if not @model.is_online(who) { return [] }
  news = @level.hub.take_news(@level.logins[who])
  @level.boards[who].catch_up(news)
}

fn World.party_line(edit self, who: Who) -> Text? {
  now = try @level.hub.take_party(@level.logins[who])
  "party {now.party.join(",")} {now.mode.name}"
}

fn World.missing(self, who: Who) -> Text {
  absent = @level.hub.missing(@level.logins[who]) else panic("everyone who is online has published")
  "ok" + absent.map(((name, absence)) => " {name}={absence.name}").join("")
}

// Has a player read all that they're due and ask who is missing, and compares that with the model.
fn World.expect_as_modeled(edit self, watcher: Who) {
  expect @party_line(watcher) == @model.due_party(watcher)
  expect @notices(watcher) == @model.due_notices(watcher)
  expect @missing(watcher) == @model.missing(watcher)
}

fn World.expect_all_as_modeled(edit self) {
  for watcher in @model.online() { @expect_as_modeled(watcher) }
}

// ## Tests

test "each watcher is told exactly the changes in the model's answers" (moves: Moves, slow: Who) {
  var world = World()
  for index, move in moves {
    world.play(move)
    for watcher in world.model.online() {
      // One watcher falls behind, and catches up only now and then.
      if watcher != slow or index % 4 == 3 { world.expect_as_modeled(watcher) }
    }
  }
}

// Each way that a member of Ann's party can stand out from it, and one move that changes nothing.
fn oddities(who: Who) -> List<Move> {
  [
    :change_look(who, :usual),
    :change_look(who, :privacy(:invisible)),
    :disconnect(who),
    :claim_party(who, []),
    :claim_party(who, [:ann]),
    :claim_party(who, [:bo, :cy]),
    :change_contact(:ann, :block, who),
    :change_contact(who, :block, :ann),
  ]
}

// Generated histories seldom have two of these in one party.
test "a party request agrees with the model, whatever has become of the companions" {
  var world = World()
  request = each(Move.remove(:ann, none), :remove(:ann, :bo), :join(:ann, :di), :join(:di, :ann))
  for move in [Move.regroup([:ann, :bo, :cy]), each(oddities(:bo)), each(oddities(:cy)), request] {
    world.play(move)
    world.expect_all_as_modeled()
  }
}

// Generated histories seldom come back to the same pair of players.
test "any three changes to one contact agree with the model" {
  var world = World()
  world.play(:regroup(each([], [:ann, :bo], [:bo, :cy])))
  world.expect_all_as_modeled()
  for _ in 0..3 {
    world.play(:change_contact(:ann, each(Action.all), :bo))
    world.expect_all_as_modeled()
  }
}

// No one move does this, but the hub can fall behind the store and get two changes at once.
test "the hub follows a block that becomes a friendship in one change" {
  var world = World()
  world.play(:regroup(each([], [:ann, :bo], [:bo, :cy], [:ann, :cy], [:ann, :bo, :cy])))
  world.play(:change_contact(:ann, :block, :bo))
  world.expect_all_as_modeled()

  world.model.people[:ann].relations[:bo] = :friend
  world.level.set_contacts(:ann, world.model.people[:ann])
  world.expect_all_as_modeled()
}

// Ann goes invisible in one world, and carries on playing. In the other she leaves at that moment.
test "nobody can tell an invisible player from an offline one" (before: Moves, after: Moves) {
  var hiding = World()
  for move in before { hiding.play(move) }
  var gone = copy hiding
  hiding.play(:change_look(:ann, :privacy(:invisible)))
  gone.play(:disconnect(:ann))

  for move in after {
    // She may do anything but become visible.
    hiding.play(match move {
      :change_look(:ann, _) => :change_look(:ann, :privacy(:invisible))
      :keep_party(:ann, _) => :keep_party(:ann, :privacy(:invisible))
      else => move
    })

    if move is not :reconnect(:ann) { gone.play(move) }
    if move is :power_cut { gone.play(:disconnect(:ann)) }
    for watcher in [Who.bo, :cy, :di, :eve] {
      if not gone.model.is_online(watcher) { continue }
      expect hiding.has_news(watcher) == gone.has_news(watcher)
      expect hiding.level.last_replies.get(watcher) == gone.level.last_replies.get(watcher)
      expect hiding.party_line(watcher) == gone.party_line(watcher)
      expect hiding.notices(watcher) == gone.notices(watcher)
      expect hiding.missing(watcher) == gone.missing(watcher)
    }
  }
}

test "an invisible player's friends aren't woken by her companion" {
  var world = World()
  world.play(:regroup([:ann, :bo]))
  world.play(:change_contact(:bo, :unfriend, :cy))
  world.play(:change_look(:ann, :privacy(:invisible)))
  _ = world.notices(:cy)

  world.play(:change_look(:bo, :other_map))
  expect not world.has_news(:cy)
}

test "contacts that haven't changed wake nobody" {
  var world = World()
  for who in Who.all { _ = world.notices(who) }

  world.play(:change_contact(:ann, :friend, :bo))
  expect not world.has_news(each(Who.all))
}

test "a connection that has been replaced can't touch the new one" {
  var world = World(), tx = Tx.for_test()
  replaced = copy world.level.logins[:ann]
  world.play(:reconnect(:ann))
  _ = world.notices(:bo)

  publication = publication_of(:bo, world.model.people[:bo], false)
  expect world.level.hub.publish(edit tx, replaced, publication) fails VoidLogin {}
  expect world.level.hub.take_news(replaced) fails VoidLogin {}
  expect world.level.hub.take_party(replaced) fails VoidLogin {}
  expect world.level.hub.missing(replaced) fails VoidLogin {}
  for change in [PartyChange.leave, :join("bo"), :remove("bo")] {
    expect world.level.hub.change_party(edit tx, replaced, change) fails VoidLogin {}
  }

  world.level.hub.sign_out(edit tx, replaced)
  expect world.notices(:bo).is_empty()
  expect world.notices(:ann).size == 4
}

// ## Splitting a party that has blocks in it

// What may have come over a party, which generated histories seldom make large enough.
type Trouble = block(Who, Who) | hide(Who) | drop(Who) | stray(Who)
type Troubles = List<Trouble> where it.size <= 6

// The members make a party and have their troubles, and then everyone reads their notices.
fn troubled_party(members: [Who], troubles: [Trouble]) -> World {
  var world = World()
  for who in members {
    world.model.people[who].party = Set.of(members)
    world.level.publish(edit world.model, who, false)
  }

  for trouble in troubles {
    world.play(match trouble {
      :block(who, other) => :change_contact(who, :block, other)
      :hide(who) => :change_look(who, :privacy(:invisible))
      :drop(who) => :disconnect(who)
      :stray(who) => :claim_party(who, [])
    })
  }

  world.expect_all_as_modeled()
  world
}

fn split(sender: Who, leaver: Who) -> Move {
  :remove(sender, if leaver == sender { none } else { leaver })
}

fn World.expect_same_news(edit self, edit other: World, watcher: Who) {
  if not @model.is_online(watcher) { return }
  expect @level.last_replies.get(watcher) == other.level.last_replies.get(watcher)
  expect @party_line(watcher) == other.party_line(watcher)
  expect @notices(watcher) == other.notices(watcher)
}

test "a split agrees with the model, whatever the party's troubles" (troubles: Troubles) {
  members = Who.all.first_items(each(2, 3, 4, 5))
  start = troubled_party(members, troubles)
  for sender in members {
    for leaver in members {
      var world = copy start
      world.play(split(sender, leaver))
      world.expect_all_as_modeled()
    }
  }
}

// Each block is turned around in the second world. Cy stays out of all the trouble.
test "with a bystander, a split shows nobody who blocked whom" (troubles: Troubles) {
  members = Who.all.first_items(each(3, 4, 5))
  others = troubles.filter(trouble => match trouble {
    :block(who, other) => who != :cy and other != :cy
    :hide(who) | :drop(who) | :stray(who) => who != :cy
  })

  turned = others.map(trouble => {
    if trouble is :block(who, other) { Trouble.block(other, who) } else { trouble }
  })

  starts = (troubled_party(members, others), troubled_party(members, turned))
  for sender in members {
    for leaver in members {
      var one = copy starts.0, other = copy starts.1
      one.play(split(sender, leaver))
      other.play(split(sender, leaver))
      for watcher in Who.all { one.expect_same_news(edit other, watcher) }
    }
  }
}

// Bo has blocked Cy in one world, and Cy has blocked Bo in the other.
fn opposite_blocks(start: World) -> (World, World) {
  var one = copy start, other = copy start
  one.play(:change_contact(:bo, :block, :cy))
  other.play(:change_contact(:cy, :block, :bo))
  (one, other)
}

// Makes a move in both of those worlds, unless it could end the block, and compares all that the
// other players can see.
fn World.play_alike(edit self, edit other: World, move: Move) {
  if move is :change_contact(:bo, _, :cy) | :change_contact(:cy, _, :bo) { return }
  @play(move)
  other.play(move)
  for watcher in [Who.ann, :di, :eve].filter(who => @model.is_online(who)) {
    @expect_same_news(edit other, watcher)
    expect @missing(watcher) == other.missing(watcher)
  }
}

test "any party splits alike, whichever of two members made a block" (troubles: Troubles) {
  members = [Who.bo, :cy, :ann, :di, :eve].first_items(each(2, 3, 4, 5))
  others = troubles.filter(trouble => trouble is not :block(:bo, :cy) | :block(:cy, :bo))
  starts = opposite_blocks(troubled_party(members, others))
  for sender in members {
    for leaver in members {
      var one = copy starts.0, other = copy starts.1
      one.play_alike(edit other, split(sender, leaver))
    }
  }
}

test "while a block lasts, nothing that anyone does shows the others who made it" (moves: Moves) {
  members = [Who.bo, :cy, :ann, :di].first_items(each(0, 2, 3, 4))
  starts = opposite_blocks(troubled_party(members, []))
  var one = copy starts.0, other = copy starts.1
  for move in moves { one.play_alike(edit other, move) }
}

// Whether a blocked companion is skipped depends on the other members, so it mustn't count Cy.
test "a split doesn't show whether a member is invisible or offline" (troubles: Troubles) {
  members = Who.all.first_items(each(3, 4, 5))
  starts = (
    troubled_party(members, troubles + [:hide(:cy)]),
    troubled_party(members, troubles + [:drop(:cy)]),
  )
  for sender in members.filter(who => who != :cy) {
    for leaver in members {
      var hiding = copy starts.0, gone = copy starts.1
      hiding.play(split(sender, leaver))
      gone.play(split(sender, leaver))
      for watcher in [Who.ann, :bo, :di, :eve] { hiding.expect_same_news(edit gone, watcher) }
    }
  }
}

test "who is missing agrees with the model, whatever the party's troubles" (troubles: Troubles) {
  var world = troubled_party(Who.all, troubles)
  for action in [Action.unblock, :unfriend] {
    world.play(:change_contact(:bo, action, :ann))
    world.play(:change_contact(:ann, action, :cy))
  }

  world.expect_all_as_modeled()
}

// ## What a change costs

fn numbered(i: Int) -> Name {
  Name.of(i.zero_pad(32)) else panic("digits make a valid name")
}

fn friends_with(names: [Name]) -> Frozen<Contacts> {
  Frozen.of(Contacts { relations: Map.of(names, name => (name, Relation.friend)) })
}

fn alone(name: Name, privacy: Privacy) -> Publication {
  mode = Mode { name: "squad", places: 4 }
  presence = Presence { party: [name], mode, version: "1", maps: Set.of(["dust"]), privacy }
  Publication { presence: Frozen.of(presence) }
}

// A change that passes its connection's memory limit is dropped, even if it's a sign-out. So that
// has to be enough for every friend of a whole party.
const memory_per_watcher = connections.options.limits.memory / (max_party_size * max_friends)

test "a change needs little memory for each watcher, however far behind they are" {
  watchers = List.filled_by(100, i => numbered(i))
  unread = List.filled_by(each(0, 31, 999), i => numbered(1000 + i))

  // Each watcher has yet to take the news of all their other friends.
  var start = Hub {}, setup = Tx.for_test()
  for watcher in watchers {
    login = start.sign_in(edit setup, watcher, friends_with(unread + ["ann"]))
    start.publish(edit setup, login, alone(watcher, :open))
  }

  ann = start.sign_in(edit setup, "ann", friends_with(watchers + ["bo", "cy"]))
  start.publish(edit setup, ann, alone("ann", :open))
  for who in [Who.bo, :cy] {
    login = start.sign_in(edit setup, who.player_name(), friends_with(["ann"]))
    start.publish(edit setup, login, alone(login.name, :open))
  }

  start.change_party(edit setup, ann, :join("bo"))
  for watcher in watchers {
    _ = start.take_news(Login { name: watcher, id: start.sessions.at(watcher).login_id })
    for friend in unread { start.mark(edit setup, watcher, friend) }
  }

  kind = each(0..7)
  with Live = shared_state.new(start, Hub.visit_tables) {
    tasks.isolated(limits: tasks.Limits { memory: watchers.size * memory_per_watcher }, () => {
      shared_state.change(Live, (live, tx) => match kind {
        0 => live.sign_out(edit tx, ann)
        1 => live.publish(edit tx, ann, alone("ann", :invisible))
        2 => live.set_contacts(edit tx, "ann", friends_with([]))
        3 => live.change_party(edit tx, ann, :join("cy"))
        4 => live.change_party(edit tx, ann, :leave)
        5 => live.change_party(edit tx, ann, :remove("bo"))
        else => _ = live.sign_in(edit tx, "ann", friends_with(watchers))
      })
    })

    for watcher in watchers {
      expect shared_state.read(Live, live => live.stale.at(watcher).has("ann"))
    }
  }
}
