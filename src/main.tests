// These tests run the real main on a simulated network, disk and clock.
import tasks
import server/scenarios {
  checkpoint, close, power_loss, send_sigterm, set_disk_fault, start, wait, write_bytes,
  write_bytes_until,
}
import ./scenes/clients {
  arrive, count_replies, gather, hello, make_long_list_of_blocks, players, publish, quietly,
  receive, send, send_and_listen, settle, sign_in, time_flood,
}
import ./contacts { Action, Relation }
import ./model { Group, Look, Person, Told, Who }

with scenarios

const arguments: List<Text> = ["--listen", "127.0.0.1:8090", "--tokens", "tokens"]

pub fn fan_names(fans: Size) -> List<Text> { List.filled_by(fans, i => "fan{i.zero_pad(29)}") }

pub fn with_server(scenario: fn(), fans: Size = 0) {
  names = Who.all.map(who => "{who.name}") + fan_names(fans)
  tokens = names.map(name => "{name} 0 the-secret-token-of-{name}\n").join("")
  scenarios.run(
    main,
    settings: arguments.map(word => word[..]),
    files: [("tokens", tokens)],
    scenario,
  )
}

// ## Connections

test "a silent client is dropped after a minute, and a ping puts that off" {
  with_server(() => {
    sign_in("ann")
    wait(50s)
    expect send("ann", "ping") == "ok"
    wait(50s)
    expect receive("ann") == ""
    wait(11s)
    expect receive("ann") == "bye idle"
  })
}

test "a shutdown doesn't wait for an idle client" {
  with_server(() => {
    sign_in("ann")
    since = checkpoint()
    send_sigterm()
    expect since.exit_codes() == [0]
    expect checkpoint().at - since.at < 1000
    expect receive("ann") == "bye shutdown"
  })
}

test "a shutdown doesn't wait for a slow disk" {
  with_server(() => {
    sign_in("ann")
    set_disk_fault(:slow(30s))
    _ = write_bytes("ann", "block bo\n", 100ms)
    since = checkpoint()
    send_sigterm()
    expect checkpoint().at - since.at <= 4000
    expect receive("ann") == "error try_again\nbye shutdown"
  })
}

test "the broker won't start with a name that nobody could block" {
  scenarios.run(main, autostart: false, files: [("tokens", "Ann 0 a-long-secret-token\n")], () => {
    since = checkpoint()
    start(arguments)
    expect since.exit_codes() == [2]
  })
}

test "the broker won't start with a bad list of modes" {
  scenarios.run(main, autostart: false, files: [("tokens", "ann 0 a-long-secret-token\n")], () => {
    since = checkpoint()
    start(arguments + ["--modes", "raid=17"])
    expect since.exit_codes() == [2]
  })
}

// ## Missing companions

test "nobody is missing from a player who is alone, or whose party is all there" {
  with_server(() => {
    gather()
    quietly("ann", "missing", "ok")
    settle("bo", "join ann")
    for name in ["ann", "bo"] { quietly(name, "missing", "ok") }
  })
}

test "a friend's friend who drops out is named, and can be removed" {
  with_server(() => {
    gather()
    settle("ann", "unfriend cy")
    settle("cy", "unfriend ann")
    for name in ["cy", "ann"] { settle(name, "join bo") }
    quietly("ann", "missing", "ok")

    close("cy")
    expect receive("ann") == "notice di unavailable"
    _ = receive("bo")
    for name in ["ann", "bo"] { expect send(name, "missing") == "ok cy=offline" }
    expect send("ann", "remove cy") == "ok\nparty ann,bo squad\nnotice di joinable"
    expect send("ann", "missing") == "ok"
  })
}

test "as a party forms by hand, those who list another are elsewhere" {
  with_server(() => {
    gather()
    settle("ann", publish(party: "cy,bo"))
    quietly("ann", "missing", "ok bo=elsewhere cy=elsewhere")

    settle("bo", publish(party: "ann,cy"))
    settle("cy", publish(party: "ann"))
    for name in ["ann", "bo"] { quietly(name, "missing", "ok cy=elsewhere") }
    quietly("cy", "missing", "ok ann=elsewhere")

    settle("cy", publish(party: "ann,bo"))
    for name in players[..3] { quietly(name, "missing", "ok") }
  })
}

test "a companion who comes back is offline until he publishes, and then elsewhere" {
  with_server(() => {
    gather()
    settle("bo", "join ann")
    close("bo")
    _ = receive("ann")
    expect send("ann", "missing") == "ok bo=offline"
    sign_in("bo")
    expect send("ann", "missing") == "ok bo=offline"

    settle("bo", publish(party: "*"))
    quietly("ann", "missing", "ok bo=elsewhere")
    settle("bo", publish(party: "ann"))
    quietly("ann", "missing", "ok")
  })
}

test "both reasons come in order of name, and asking often delays and tells nobody" {
  with_server(() => {
    gather()
    close("bo")
    settle("ann", publish(party: "zed,di,bo"), readers: ["ann", "cy", "di"])
    reply = "ok bo=offline di=elsewhere zed=offline"
    expect time_flood("ann", "missing", 200, reply) < 200
    for name in ["ann", "cy", "di"] { expect receive(name) == "" }

    // Her allowance for changes is still there.
    expect time_flood("ann", publish(party: "*"), 45) < 200
  })
}

test "a companion who is there but unable to play isn't missing" {
  with_server(() => {
    gather()
    settle("bo", "join ann")
    settle("bo", publish(party: "*", mode: "solo", version: "2", maps: "port"))
    for name in ["ann", "bo"] { quietly(name, "missing", "ok") }
  })
}

test "missing is refused before a connection's first publish, and takes no argument" {
  with_server(() => {
    gather()
    expect send("laptop", hello("ann")) == "ok ann"
    expect send("laptop", "missing") == "error unpublished"
    expect send("laptop", "ping") == "ok"
    expect send("laptop", publish()).starts_with("ok")
    expect send("laptop", "missing bo") == "bye bad_command"
  })
}

test "a companion who hides, or has blocked the asker, is offline wherever he is" {
  with_server(() => {
    gather()
    settle("bo", "join ann")
    if each(false, true) { settle("bo", "unfriend ann") }
    party = each("ann", "")
    if each(false, true) {
      settle("bo", publish(party: party, privacy: "invisible"))
    } else {
      settle("bo", publish(party: party))
      settle("bo", "block ann")
    }

    quietly("ann", "missing", "ok bo=offline")
  })
}

test "listing a stranger doesn't show whether he's online" {
  with_server(() => {
    arrive("ann", ["bo"], publish(party: "bo"))
    expect send("ann", "missing") == "ok bo=offline"
    arrive("bo", [], publish(party: each("", "ann,cy")))
    expect send("ann", "missing") == "ok bo=offline"

    settle("bo", "friend ann", readers: ["ann"])
    expect send("ann", "missing") == "ok bo=elsewhere"
  })
}

test "the asker's own privacy and contacts make no difference to who is missing" {
  with_server(() => {
    gather()
    settle("bo", "join ann")
    settle("ann", each(publish(party: "*", privacy: "invisible"), "block bo", "unfriend bo"))
    quietly("ann", "missing", "ok")
    settle("bo", publish())
    quietly("ann", "missing", "ok bo=elsewhere")
  })
}

// ## Races and failures

test "a missing that waited its turn follows the lines about what changed meanwhile" {
  with_server(() => {
    gather()
    settle("bo", "join ann")
    _ = time_flood("ann", "ping", 2500)
    _ = write_bytes("ann", "missing\n".repeat(100), 0s)
    wait(500ms)
    expect send("cy", "join ann").starts_with("ok")
    wait(100ms)
    close("cy")
    wait(1s)

    var heard = receive("ann").lines()
    heard.dedup()
    expect heard.join("\n") == """
      ok
      party ann,bo,cy squad
      notice cy together
      ok
      notice cy offline
      notice di unavailable
      ok cy=offline
      """
  })
}

test "when one asks as others come and go, nobody is named while a friend is shown as joinable" {
  with_server(() => {
    gather()
    settle("bo", "join ann")
    (heard, _, _) = simulate(
      only: [],
      () => tasks.all(
        () => send_and_listen("ann", "missing\nmissing\nmissing"),
        () => send("bo", publish(party: "*", privacy: "invisible")),
        () => send("cy", "join ann"),
      ),
    )

    // A half-moved party would have Cy elsewhere.
    var is_di_joinable = true
    for line in heard.lines() {
      if line.starts_with("notice di ") { is_di_joinable = line == "notice di joinable" }
      if line.starts_with("ok ") { expect line == "ok bo=offline" and not is_di_joinable }
    }

    expect heard.lines().count(line => line.starts_with("ok")) == 3
    expect send("ann", "missing") == "ok bo=offline"
  })
}

// ## Silence

// The fan changes their version four times a second, for that long.
fn keep_changing(fan: Str, time: Duration) {
  began = Clock.monotonic()
  for turn in 1..=time.ms() / 250 {
    _ = tasks.sleep(began + 250ms * turn - Clock.monotonic())
    _ = write_bytes(fan, "{publish(version: "{1 + turn % 2}")}\n", 0s)
  }
}

// Ann watches Bo, whose fans keep changing for that long while the scene runs.
fn with_busy_friends(fans: Size, time: Duration, scene: fn()) {
  names = fan_names(fans)
  with_server(() => {
    _ = tasks.map(names, name => arrive(name, ["bo"]))
    arrive("bo", names + ["ann"])
    arrive("ann", ["bo"])
    _ = receive("bo")
    _ = tasks.all(scene, () => tasks.map(names, name => keep_changing(name, time)))
  }, fans)
}

// Ann keeps pinging for up to that long. Returns her next notice, and how long it took to come.
fn next_notice(limit: Duration) -> (Text, Duration)? {
  began = Clock.monotonic()
  while Clock.monotonic() - began < limit {
    heard = write_bytes_until("ann", "ping\n", 10s, reply => reply.bytes().contains("notice "))
    if heard.bytes().utf8_lossy().lines().first_where(line => line != "ok") is some(line) {
      return (line, Clock.monotonic() - began)
    }
  }

  none
}

fn expect_offline_in_a_minute() {
  expect next_notice(200s) is some(("notice bo offline", delay)) and 58s <= delay <= 62s
}

// Bo sends these bytes, and reads for that long or until he's cut off. Returns all but his notices.
fn read_for(time: Duration, bytes: Str = "") -> Text {
  heard = write_bytes_until("bo", bytes, time, _ => false).bytes().utf8_lossy()
  heard.lines().filter(line => not line.starts_with("notice ")).join("\n")
}

test "a frozen player goes offline after a minute, however much he's being sent" {
  with_busy_friends(each(0, 50, 100), 62s, () => {
    _ = write_bytes("bo", "ping\n", 0s)
    expect_offline_in_a_minute()
  })
}

test "a player who reads and keeps pinging stays online" {
  with_busy_friends(50, 100s, () => {
    _ = tasks.all(
      () => for _ in 0..5 { expect read_for(20s, "ping\n") == "ok" },
      () => { expect next_notice(100s) is none },
    )
  })
}

test "requests that are waiting their turn aren't silence" {
  with_busy_friends(50, 100s, () => {
    requests = List.filled_by(400, i => "friend other-{i}\n").join("")
    _ = tasks.all(
      () => {
        expect read_for(100s, requests) == "ok\n".repeat(400).trim_end()
      },
      () => { expect next_notice(100s) is none },
    )
  })
}

test "a save isn't silence, however long it takes" {
  with_busy_friends(0, 0s, () => {
    _ = tasks.all(
      () => {
        wait(50s)
        set_disk_fault(:slow(40s))
        expect write_bytes("bo", "block cy\n", 70s).bytes().is_empty()
        expect write_bytes("bo", "", 200s).bytes() == "ok\n"
        expect read_for(58s) == ""
        expect read_for(4s) == "bye idle"
      },
      () => { expect next_notice(170s) is none },
    )
  })
}

test "half a line doesn't put off the end of the minute" {
  with_busy_friends(1, 62s, () => {
    _ = tasks.all(
      () => {
        expect read_for(45s, "ping\n") == "ok"
        expect read_for(17s, "pi") == "bye idle"
      },
      () => expect_offline_in_a_minute(),
    )
  })
}

test "a frozen connection's minute doesn't run out on the one that replaced it" {
  with_busy_friends(50, 62s, () => {
    _ = write_bytes("bo", "ping\n", 0s)
    expect next_notice(50s) is none
    wait(each(9s, 10s, 10100ms, 11s))
    expect send("laptop", "{hello("bo")}\n{publish()}").starts_with("ok bo\nok")
    expect receive("ann").ends_with("notice bo joinable")
    expect next_notice(50s) is none
  })
}

test "a player who only reads is told that he's idle after a minute" {
  with_busy_friends(50, 62s, () => {
    _ = tasks.all(
      () => { expect read_for(62s, "ping\n") == "ok\nbye idle" },
      () => expect_offline_in_a_minute(),
    )
  })
}

// Requests that Bo sends together. Ann sees each publish, and 20 of the lists fill his connection.
data Batch { lists: Size, publishes: Size } where lists <= 24 and 1 <= publishes <= 100
type Pause = Int where 0 <= it <= 57
type Batches = List<(Batch, Pause)> where it.size <= 2

fn Batch.lines(self, edit is_open: Bool) -> Text {
  var lines = ""
  for i in 0..@publishes {
    is_open = not is_open
    lines.add("{publish(privacy: if is_open { "open" } else { "closed" })}\n")
    if i == 0 { lines.add("blocks\n".repeat(@lists)) }
  }

  lines
}

// Bo reads as he sends the earlier batches, with a pause after each. Then he sends the last.
fn play_batches(earlier: Batches, last: Batch, keeps_reading: Bool) {
  var is_open = true
  for (batch, pause) in earlier {
    size = batch.lists + batch.publishes
    lines = batch.lines(edit is_open)
    heard = write_bytes_until("bo", lines, 30s, reply => count_replies(reply.bytes()) == size)
    expect count_replies(heard.bytes()) == size
    expect read_for(1s * pause) == ""
  }

  lines = last.lines(edit is_open)
  if keeps_reading {
    heard = read_for(90s, lines)
    expect count_replies(heard) == last.lists + last.publishes and heard.ends_with("\nbye idle")
  } else {
    _ = write_bytes("bo", lines, 0s)
  }
}

test "anyone goes offline a minute after their last request" (earlier: Batches, last: Batch) {
  set_time_limit(120s)
  keeps_reading = each(false, true)
  with_busy_friends(8, 75s * (earlier.size + 1), () => {
    make_long_list_of_blocks("bo")
    _ = tasks.all(
      () => play_batches(earlier, last, keeps_reading),
      () => loop {
        (notice, delay) = next_notice(70s) else panic("Bo is still online after 70 seconds")
        if notice != "notice bo offline" { continue }
        expect 58s <= delay <= 62s
        break
      },
    )
  })
}

// ## The whole broker against the model

type Move =
  | regroup(Group)  // Each of these publishes the group as their party.
  | change_look(Who, Look)
  | keep_party(Who, Look)  // The same, with `party=*`.
  | join(Who, Who)
  | remove(Who, Who?)      // With none, they leave.
  | ask(Who, Action, Who)  // A player who is offline signs in just for this.
  | disconnect(Who)
  | reconnect(Who)
  | power_cut

type Moves = List<Move> where it.size <= 12

type Game { people: Map<Who, Person>, told: Told = Map() }

fn publish_line(person: Person, keeps_party: Bool = false) -> Text {
  publish(
    party: if keeps_party { "*" } else { person.party.map(who => "{who.name}").join(",") },
    mode: person.mode.name,
    version: if person.look is :old_version { "1" } else { "2" },
    maps: model.maps_of(person.look).join(","),
    privacy: if person.look is :privacy(choice) { choice.name } else { "open" },
  )
}

// The lines that a player is due. One who is offline or hasn't published gets none.
fn Game.due(edit self, who: Who) -> List<Text> {
  if not @people[who].is_online { return [] }
  var lines = List<Text>()
  if @people[who].due_party() is some(line) { lines.push(line) }
  for (name, answer) in model.due_notices(@people, who, edit @told) {
    lines.push("notice {name} {answer.name}")
  }

  lines
}

fn Game.check_everyone(edit self) {
  for who in Who.all {
    if @people[who].is_online {
      expect send(who.name, "ping") == (@due(who) + ["ok"]).join("\n")
    }
  }
}

fn Game.request(edit self, who: Who, line: Str, reply: Text = "ok") {
  expect send(who.name, line) == ([reply] + @due(who)).join("\n")
  @check_everyone()
}

fn Game.publish(edit self, who: Who) {
  if @people[who].is_online { @request(who, publish_line(@people[who])) }
}

// Makes a change of contacts in the model, and returns the reply that README.md gives for it.
fn Game.relate(edit self, who: Who, action: Action, other: Who) -> Text {
  if who == other { return "error yourself" }
  edit relations = @people[who].relations
  match (action, relations.get(other)) {
    (:friend, some(:blocked)) => return "error blocked_by_you"
    (:friend, _) => relations[other] = :friend
    (:block, _) => relations[other] = :blocked
    (:unfriend, some(:friend)) | (:unblock, some(:blocked)) => _ = relations.swap_remove(other)
    (:unfriend | :unblock, _) => {}
  }

  "ok"
}

fn Game.listing(self, who: Who, relation: Relation) -> Text {
  listed = Who.all.filter(other => @people[who].relations.get(other) == relation)
  "ok" + listed.map(other => " {other.name}").join("")
}

fn Game.disconnect(edit self, who: Who) {
  if @people[who].is_online { close(who.name) }
  @people[who].is_online = false
  @people[who].was_moved = false
  @told.retain((pair, _) => pair.0 != who)
}

fn Game.play(edit self, move: Move) {
  match move {
    :regroup(group) => for who in group {
      @people[who].party = Set.of(group)
      @publish(who)
    }
    :change_look(who, look) => {
      @people[who].set_look(look)
      @publish(who)
    }
    :keep_party(who, look) => if @people[who].is_online {
      @people[who].set_look(look)
      @request(who, publish_line(@people[who], keeps_party: true))
    }
    :join(who, friend) => if @people[who].is_online {
      reply = model.join(edit @people, who, friend)
      @request(who, "join {friend.name}", reply)
    }
    :remove(who, companion) => if @people[who].is_online {
      reply = model.remove(edit @people, who, companion)
      @request(who, if companion is some(other) { "remove {other.name}" } else { "leave" }, reply)
    }
    :ask(who, action, other) => {
      if not @people[who].is_online { sign_in(who.name) }
      reply = @relate(who, action, other)
      @request(who, "{action.name} {other.name}", reply)
      @request(who, "friends", @listing(who, :friend))
      @request(who, "blocks", @listing(who, :blocked))
      if not @people[who].is_online { close(who.name) }
    }
    :disconnect(who) => {
      @disconnect(who)
      wait(100ms)
      @check_everyone()
    }
    :reconnect(who) => {
      @play(:disconnect(who))
      sign_in(who.name)
      @people[who].is_online = true
      @publish(who)
    }
    :power_cut => {
      power_loss()
      for who in Who.all { @disconnect(who) }
      start([])
      for who in Who.all { @play(:reconnect(who)) }
    }
  }
}

// The model knows nothing of a player who is invisible, or of who blocked whom, beyond what the
// spec allows. So this also fails if any reply or notice gives those away.
test "every line that the broker sends is the one that the model expects" (moves: Moves) {
  set_time_limit(120s)
  with_server(() => {
    var game = Game { people: model.first_people() }
    for who in Who.all {
      game.people[who].is_online = false
      sign_in(who.name)
      for friend, _ in game.people[who].relations {
        expect send(who.name, "friend {friend.name}") == "ok"
      }

      close(who.name)
    }

    for who in Who.all { game.play(:reconnect(who)) }
    for move in moves {
      game.play(move)
      for who in Who.all.filter(who => game.people[who].is_online) {
        expect send(who.name, "missing") == model.missing(game.people, who)
      }
    }
  })
}
