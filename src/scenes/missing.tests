// Asking which companions are missing.
import tasks
import server/scenarios { close, wait, write_bytes }
import ../main { with_server }
import ./clients {
  arrive, gather, hello, players, publish, quietly, receive, send, send_and_listen, settle, sign_in,
  time_flood,
}

with scenarios

test "nobody is missing from a player who is alone, or whose party is all there" {
  with_server(() => {
    gather()
    quietly("ann", "missing", "ok")
    settle("bo", "join ann")
    for name in ["ann", "bo"] { quietly(name, "missing", "ok") }
  })
}

test "a friend's friend who drops out is named, and can be removed" {
  with_server(() => {
    gather()
    settle("ann", "unfriend cy")
    settle("cy", "unfriend ann")
    for name in ["cy", "ann"] { settle(name, "join bo") }
    quietly("ann", "missing", "ok")

    close("cy")
    expect receive("ann") == "notice di unavailable"
    _ = receive("bo")
    for name in ["ann", "bo"] { expect send(name, "missing") == "ok cy=offline" }
    expect send("ann", "remove cy") == "ok\nparty ann,bo squad\nnotice di joinable"
    expect send("ann", "missing") == "ok"
  })
}

test "as a party forms by hand, those who list another are elsewhere" {
  with_server(() => {
    gather()
    settle("ann", publish(party: "cy,bo"))
    quietly("ann", "missing", "ok bo=elsewhere cy=elsewhere")

    settle("bo", publish(party: "ann,cy"))
    settle("cy", publish(party: "ann"))
    for name in ["ann", "bo"] { quietly(name, "missing", "ok cy=elsewhere") }
    quietly("cy", "missing", "ok ann=elsewhere")

    settle("cy", publish(party: "ann,bo"))
    for name in players[..3] { quietly(name, "missing", "ok") }
  })
}

test "a companion who comes back is offline until he publishes, and then elsewhere" {
  with_server(() => {
    gather()
    settle("bo", "join ann")
    close("bo")
    _ = receive("ann")
    expect send("ann", "missing") == "ok bo=offline"
    sign_in("bo")
    expect send("ann", "missing") == "ok bo=offline"

    settle("bo", publish(party: "*"))
    quietly("ann", "missing", "ok bo=elsewhere")
    settle("bo", publish(party: "ann"))
    quietly("ann", "missing", "ok")
  })
}

test "both reasons come in order of name, and asking often delays and tells nobody" {
  with_server(() => {
    gather()
    close("bo")
    settle("ann", publish(party: "zed,di,bo"), readers: ["ann", "cy", "di"])
    reply = "ok bo=offline di=elsewhere zed=offline"
    expect time_flood("ann", "missing", 200, reply) < 200
    for name in ["ann", "cy", "di"] { expect receive(name) == "" }

    // Her allowance for changes is still there.
    expect time_flood("ann", publish(party: "*"), 45) < 200
  })
}

test "a companion who is there but unable to play isn't missing" {
  with_server(() => {
    gather()
    settle("bo", "join ann")
    settle("bo", publish(party: "*", mode: "solo", version: "2", maps: "port"))
    for name in ["ann", "bo"] { quietly(name, "missing", "ok") }
  })
}

test "missing is refused before a connection's first publish, and takes no argument" {
  with_server(() => {
    gather()
    expect send("laptop", hello("ann")) == "ok ann"
    expect send("laptop", "missing") == "error unpublished"
    expect send("laptop", "ping") == "ok"
    expect send("laptop", publish()).starts_with("ok")
    expect send("laptop", "missing bo") == "bye bad_command"
  })
}

test "a companion who hides, or has blocked the asker, is offline wherever he is" {
  with_server(() => {
    gather()
    settle("bo", "join ann")
    if each(false, true) { settle("bo", "unfriend ann") }
    party = each("ann", "")
    if each(false, true) {
      settle("bo", publish(party: party, privacy: "invisible"))
    } else {
      settle("bo", publish(party: party))
      settle("bo", "block ann")
    }

    quietly("ann", "missing", "ok bo=offline")
  })
}

test "listing a stranger doesn't show whether he's online" {
  with_server(() => {
    arrive("ann", ["bo"], publish(party: "bo"))
    expect send("ann", "missing") == "ok bo=offline"
    arrive("bo", [], publish(party: each("", "ann,cy")))
    expect send("ann", "missing") == "ok bo=offline"

    settle("bo", "friend ann", readers: ["ann"])
    expect send("ann", "missing") == "ok bo=elsewhere"
  })
}

test "the asker's own privacy and contacts make no difference to who is missing" {
  with_server(() => {
    gather()
    settle("bo", "join ann")
    settle("ann", each(publish(party: "*", privacy: "invisible"), "block bo", "unfriend bo"))
    quietly("ann", "missing", "ok")
    settle("bo", publish())
    quietly("ann", "missing", "ok bo=elsewhere")
  })
}

// ## Asking while the party changes

test "a missing that waited its turn follows the lines about what changed meanwhile" {
  with_server(() => {
    gather()
    settle("bo", "join ann")
    _ = time_flood("ann", "ping", 2500)
    _ = write_bytes("ann", "missing\n".repeat(100), 0s)
    wait(500ms)
    expect send("cy", "join ann").starts_with("ok")
    wait(100ms)
    close("cy")
    wait(1s)

    var heard = receive("ann").lines()
    heard.dedup()
    expect heard.join("\n") == """
      ok
      party ann,bo,cy squad
      notice cy together
      ok
      notice cy offline
      notice di unavailable
      ok cy=offline
      """
  })
}

test "when one asks as others come and go, nobody is named while a friend is shown as joinable" {
  with_server(() => {
    gather()
    settle("bo", "join ann")
    (heard, _, _) = simulate(
      only: [],
      () => tasks.all(
        () => send_and_listen("ann", "missing\nmissing\nmissing"),
        () => send("bo", publish(party: "*", privacy: "invisible")),
        () => send("cy", "join ann"),
      ),
    )

    // A half-moved party would have Cy elsewhere.
    var is_di_joinable = true
    for line in heard.lines() {
      if line.starts_with("notice di ") { is_di_joinable = line == "notice di joinable" }
      if line.starts_with("ok ") { expect line == "ok bo=offline" and not is_di_joinable }
    }

    expect heard.lines().count(line => line.starts_with("ok")) == 3
    expect send("ann", "missing") == "ok bo=offline"
  })
}
