// What a watcher is told about their friends.
import tasks
import server/scenarios { close, power_loss, start }
import ../main { with_server }
import ./clients { arrive, players, publish, receive, send, sign_in }

with scenarios

test "a watcher is told when an answer changes, and only then" {
  with_server(() => {
    sign_in("ann")
    expect send("ann", "friend cy\nfriend bo") == "ok\nok"
    expect send("ann", publish()) == "ok\nnotice bo offline\nnotice cy offline"

    arrive("bo", ["ann"])
    expect receive("ann") == "notice bo joinable"
    for (line, heard) in [
      (publish(mode: "duo", maps: "port,dust"), ""),
      (publish(mode: "solo"), "notice bo full"),
      (publish(mode: "solo", version: "2"), ""),
      (publish(version: "2"), "notice bo version"),
      (publish(maps: "port"), "notice bo maps"),
      (publish(privacy: "closed"), "notice bo unavailable"),
      (publish(privacy: "invisible"), "notice bo offline"),
      (publish(privacy: "friends"), "notice bo joinable"),
    ] {
      expect send("bo", line).starts_with("ok")
      expect receive("ann") == heard
    }

    expect send("ann", "unfriend bo") == "ok"
    expect receive("bo") == "notice ann offline"
    expect send("ann", "friend bo") == "ok\nnotice bo joinable"
  })
}

test "two watchers get their own answers about one party" {
  with_server(() => {
    arrive("ann", ["cy"], publish(party: "bo"))
    arrive("bo", [], publish(party: "ann"))
    arrive("di", ["cy"])
    arrive("cy", ["ann", "di"], publish(mode: "duo"))
    expect receive("ann") == "notice cy full"
    expect receive("di") == "notice cy joinable"
  })
}

test "each of the default modes has its number of places" {
  with_server(() => {
    (mode, places) = each(("solo", 1), ("duo", 2), ("trio", 3), ("squad", 4))
    party = players[..each(1..=4)]
    for name in party {
      arrive(name, ["eve"], publish(party: party.join(","), mode: mode))
    }

    sign_in("eve")
    answer = if party.size < places { "joinable" } else { "full" }
    expect send("eve", "friend ann\n{publish()}") == "ok\nok\nnotice ann {answer}"
  })
}

test "a companion's block, a host's block and a closed party are all shown alike" {
  with_server(() => {
    arrive("ann", ["cy"], publish(party: "bo"))
    arrive("bo", [], publish(party: "ann"))
    arrive("cy", ["ann"])
    expect receive("ann") == "notice cy joinable"

    (who, line) = each(
      ("bo", "block cy"),
      ("cy", "block bo"),
      ("bo", "block ann"),
      ("cy", publish(privacy: "closed")),
    )
    expect send(who, line).starts_with("ok")
    expect receive("ann") == "notice cy unavailable"
  })
}

test "a friend who blocks you seems to have gone offline, and stays so after unblocking" {
  with_server(() => {
    arrive("bo", ["ann"])
    arrive("ann", ["bo"])
    expect send("bo", "block ann").ends_with("ok")
    expect receive("ann") == "notice bo offline"
    expect send("ann", "friends\nblocks\nfriend bo") == "ok bo\nok\nok"

    expect send("bo", "unblock ann") == "ok"
    expect receive("ann") == ""
  })
}

test "a saved block counts from the first notice after a restart" {
  with_server(() => {
    sign_in("cy")
    expect send("cy", "block ann") == "ok"
    power_loss()
    close("cy")
    start([])

    arrive("bo", ["ann"], publish(party: "cy"))
    arrive("cy", [], publish(party: "bo"))
    sign_in("ann")
    expect send("ann", "friend bo\n{publish()}") == "ok\nok\nnotice bo unavailable"
    expect send("cy", "unblock ann") == "ok"
    expect receive("ann") == "notice bo joinable"
  })
}

test "an invisible player hears about friends, who hear nothing about her" {
  with_server(() => {
    arrive("bo", ["ann"])
    sign_in("ann")
    expect send("ann", "friend bo\n{publish(privacy: "invisible")}") == "ok\nok\nnotice bo joinable"
    expect send("ann", publish(party: "bo", privacy: "invisible")) == "ok\nnotice bo unavailable"
    expect send("ann", "block bo") == "ok"
    close("ann")
    expect receive("bo") == ""
  })
}

test "when everyone publishes at once, each is left with the true answers" {
  with_server(() => {
    for name in players { arrive(name, players.filter(other => other != name)) }
    lines = [
      publish(party: "bo"),
      publish(party: "ann"),
      publish(mode: "duo"),
      publish(version: "2"),
    ]
    heard = simulate(only: [], () => tasks.map_index(4, i => send(players[i], lines[i])))

    // The answers that changed, of which all were joinable before.
    for i, changed in [
      ["bo together", "cy full", "di version"],
      ["ann together", "cy full", "di version"],
      ["di version"],
      ["ann version", "bo version", "cy version"],
    ] {
      notices = "{heard[i]}\n{receive(players[i])}".lines()
      for friend in players {
        latest = notices.last_where(line => line.starts_with("notice {friend} "))
        wanted = changed.first_where(answer => answer.starts_with(friend)) else "{friend} joinable"
        expect (latest else "notice {friend} joinable") == "notice {wanted}"
      }
    }
  })
}
