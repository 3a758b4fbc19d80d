// Joining, leaving and removing. splits.tests has the parties with a block in them.
import tasks
import server/scenarios { close, wait, write_bytes }
import ../main { with_server }
import ./clients {
  arrive, exchange, gather, hello, players, publish, quietly, receive, send, send_and_listen,
  settle, sign_in, time_flood,
}

with scenarios

test "a star keeps a player's party, and changes the rest of their presence" {
  with_server(() => {
    arrive("bo", ["ann"], publish(party: "ann"))
    arrive("ann", ["bo", "cy"], publish(party: "bo"))
    arrive("cy", ["ann"])
    expect receive("ann") == "notice cy joinable"
    expect send("ann", publish(party: "*", maps: "port")) == "ok\nnotice cy maps"
  })
}

test "a star in a connection's first publish leaves the player alone" {
  with_server(() => {
    arrive("ann", ["bo"], publish(party: "cy"))
    arrive("bo", ["ann"], publish(mode: "duo"))
    expect send("laptop", hello("ann")) == "ok ann"
    expect send("laptop", publish(party: "*")) == "ok\nnotice bo joinable"
  })
}

test "a player joins a friend, takes their mode, and leaves" {
  with_server(() => {
    gather([("ann", publish(mode: "duo"))])
    exchange("ann", "join bo", [
      ("ann", "ok\nparty ann,bo squad\nnotice bo together"),
      ("bo", "party ann,bo squad\nnotice ann together"),
    ])
    quietly("ann", "join bo", "error together")
    quietly("bo", publish(party: "*", maps: "dust,port"), "ok")
    exchange("ann", "leave", [
      ("ann", "ok\nparty ann squad\nnotice bo joinable"),
      ("bo", "party bo squad\nnotice ann joinable"),
    ])
    quietly("ann", "leave", "ok")
  })
}

test "a whole party moves, and any member may remove another" {
  with_server(() => {
    gather([
      ("ann", publish(party: "bo")),
      ("bo", publish(party: "ann")),
      ("cy", publish(mode: "trio")),
    ])
    exchange("bo", "join cy", [
      ("ann", "party ann,bo,cy trio\nnotice cy together"),
      ("bo", "ok\nparty ann,bo,cy trio\nnotice cy together"),
      ("cy", "party ann,bo,cy trio\nnotice ann together\nnotice bo together"),
      ("di", "notice ann full\nnotice bo full\nnotice cy full"),
    ])
    exchange("cy", "remove ann", [
      ("ann", "party ann trio\nnotice bo joinable\nnotice cy joinable"),
      ("bo", "party bo,cy trio\nnotice ann joinable"),
      ("cy", "ok\nparty bo,cy trio\nnotice ann joinable"),
      ("di", "notice ann joinable\nnotice bo joinable\nnotice cy joinable"),
    ])
  })
}

test "each host keeps their mode, and one who has no friends is told too" {
  with_server(() => {
    arrive("bo", [], publish(party: "cy", mode: "trio"))
    arrive("cy", ["ann"], publish(party: "bo"))
    arrive("ann", ["cy"], publish(mode: "solo"))
    expect receive("cy") == "notice ann full"
    exchange("ann", "join cy", [
      ("ann", "ok\nparty ann,bo,cy squad\nnotice cy together"),
      ("bo", "party ann,bo,cy trio"),
      ("cy", "party ann,bo,cy squad\nnotice ann together"),
    ])
  })
}

test "a closed companion is taken along, even into a stranger's party" {
  with_server(() => {
    gather([("ann", publish(party: "bo", privacy: "closed")), ("bo", publish(party: "ann"))])
    settle("ann", "unfriend cy")
    settle("cy", "unfriend ann")
    quietly("cy", "join bo", "error unavailable")
    exchange("bo", "join cy", [
      ("ann", "party ann,bo,cy squad"),
      ("bo", "ok\nparty ann,bo,cy squad\nnotice cy together"),
      ("cy", "party ann,bo,cy squad\nnotice bo together"),
      ("di", "notice cy unavailable"),
    ])
  })
}

test "a star replaces the mode that a join gave" {
  with_server(() => {
    gather([("ann", publish(mode: "duo"))])
    settle("ann", "join bo")
    full = "notice ann full\nnotice bo full"
    exchange("ann", publish(party: "*", mode: "duo"), [("ann", "ok"), ("cy", full), ("di", full)])

    joinable = "notice ann joinable\nnotice bo joinable"
    exchange("ann", "leave", [
      ("ann", "ok\nparty ann duo\nnotice bo joinable"),
      ("bo", "party bo squad\nnotice ann joinable"),
      ("cy", joinable),
      ("di", joinable),
    ])
  })
}

test "a refusal changes nothing, and keeps the connection" {
  with_server(() => {
    gather([
      ("bo", publish(party: "cy")),
      ("cy", publish(party: "bo")),
      ("di", publish(version: "2")),
    ])
    expect send("cy", "block ann") == "ok"
    for name in players { _ = receive(name) }

    quietly("ann", "join bo", "error unavailable")
    quietly("ann", "join cy", "error offline")
    quietly("ann", "join zed", "error offline")
    quietly("ann", "join di", "error version")
    quietly("ann", "join ann", "error yourself")
    quietly("ann", "remove ann", "error yourself")
    quietly("ann", "remove bo", "error not_in_party")

    sign_in("eve")
    quietly("eve", "join eve", "error unpublished")
    quietly("eve", "leave", "error unpublished")
    quietly("eve", "join Bo", "bye bad_name")
  })
}

test "an invisible player can't join or be joined, and nor can half of a friendship" {
  with_server(() => {
    gather([("cy", publish(privacy: "invisible"))])
    quietly("cy", "join ann\njoin cy", "error invisible\nerror invisible")
    quietly("ann", "join cy", "error offline")

    exchange("ann", "unfriend bo", [("ann", "ok"), ("bo", "notice ann offline")])
    quietly("ann", "join bo", "error offline")
    quietly("bo", "join ann", "error offline")
  })
}

test "a malformed party request closes the connection" {
  with_server(() => {
    arrive("ann", [])
    line = each("join", "join bo cy", "leave bo", "remove", "remove bo cy", "remove *")
    expect send("ann", "{line}\nping")
      == if line == "remove *" { "bye bad_name" } else { "bye bad_command" }
  })
}

test "a member who has dropped can be removed, and one who hides looks just the same" {
  with_server(() => {
    gather(players[..3].map(name => (name, publish(party: "ann,bo,cy"))))
    is_hiding = each(false, true)
    if is_hiding {
      expect send("cy", publish(party: "*", privacy: "invisible")) == "ok"
      for line in ["leave", "remove bo", "join di"] { expect send("cy", line) == "error invisible" }
    } else {
      close("cy")
    }

    for name in ["ann", "bo"] {
      expect receive(name) == "notice cy offline\nnotice di unavailable"
    }

    expect receive("di") == "notice ann unavailable\nnotice bo unavailable\nnotice cy offline"

    expect send("ann", "remove cy") == "ok\nparty ann,bo squad\nnotice di joinable"
    expect receive("bo") == "party ann,bo squad\nnotice di joinable"
    expect receive("di") == "notice ann joinable\nnotice bo joinable"
    if is_hiding {
      expect receive("cy") == "party cy squad\nnotice ann joinable\nnotice bo joinable"
    }
  })
}

test "a companion who lists another party isn't moved, but hears when it becomes whole" {
  with_server(() => {
    gather([
      ("ann", publish(party: "bo,cy")),
      ("bo", publish(party: "ann,cy")),
      ("cy", publish(party: "bo")),
    ])
    exchange("ann", "leave", [
      ("ann", "ok\nparty ann squad\nnotice bo joinable\nnotice cy joinable\nnotice di joinable"),
      ("bo", "party bo,cy squad\nnotice ann joinable\nnotice cy together\nnotice di joinable"),
      ("cy", "notice ann joinable\nnotice bo together\nnotice di joinable"),
      ("di", "notice ann joinable\nnotice bo joinable\nnotice cy joinable"),
    ])
  })
}

// ## Requests that overlap

test "when two ask for the last place at once, just one gets it" {
  with_server(() => {
    gather([("bo", publish(mode: "duo"))])
    rivals = ["ann", "cy"]
    heard = simulate(only: [], () => tasks.map(rivals, name => send_and_listen(name, "join bo")))

    won = if heard[0].starts_with("ok") { 0 } else { 1 }
    pair = [rivals[won], "bo"].sorted()
    party = "party {pair.join(",")} duo"
    full = "notice {pair[0]} full\nnotice {pair[1]} full"
    expect heard[won] == "ok\n{party}\nnotice bo together"
    expect heard[1 - won] == "error full\n{full}" or heard[1 - won] == "{full}\nerror full"
    expect receive("bo") == "{party}\nnotice {rivals[won]} together"
    expect receive("di") == full
  })
}

test "when two parties all join each other at once, it happens once, and never halfway" {
  with_server(() => {
    gather(
      players.map(name => (name, publish(party: if name < "cy" { "ann,bo" } else { "cy,di" })))
    )
    heard = simulate(only: [], () => tasks.map_index(4, i => {
      send_and_listen(players[i], "join {players[3 - i]}")
    }))

    expect heard.count(text => text.starts_with("ok")) == 1
    expect heard.count(text => text.contains("error together")) == 3
    for i, text in heard {
      others = if i < 2 { players[2..] } else { players[..2] }
      news = text.lines().filter(line => line != "ok" and line != "error together").join("\n")
      expect news
        == "party ann,bo,cy,di squad" + others.map(name => "\nnotice {name} together").join("")
    }
  })
}

test "a star that's waiting its turn doesn't undo a join" {
  with_server(() => {
    gather()
    _ = time_flood("bo", publish(), 50)
    _ = write_bytes("bo", "{publish(party: "*")}\n".repeat(10), 0s)
    wait(500ms)
    expect send("ann", "join bo") == "ok\nparty ann,bo squad\nnotice bo together"
    wait(3s)
    expect receive("ann") == ""
    expect receive("bo").lines().filter(line => line != "ok")
      == ["party ann,bo squad", "notice ann together"]
  })
}
