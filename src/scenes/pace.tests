// Clients that send too fast, and clients that read too slowly.
import tasks
import server/scenarios { wait }
import ../main { with_server }
import ./clients {
  arrive, fill_connection, gather, hello, publish, receive, send, sign_in, time_flood,
}

with scenarios

// ## Floods

test "a flood of changes is slowed to five a second, and none is dropped" {
  with_server(() => {
    sign_in("ann")
    expect 9_900 <= time_flood("ann", publish(), 100) <= 10_500
  })
}

test "a flood of changes to contacts is slowed in the same way, once the player has published" {
  with_server(() => {
    line = each("block bo", "unblock bo", "unfriend bo")
    sign_in("ann")
    expect time_flood("ann", line, 100) < 1000

    expect send("ann", publish()) == "ok"
    wait(1s)
    expect 9_900 <= time_flood("ann", line, 100) <= 10_500
  })
}

test "party requests share the pace of publishing, even when they're refused" {
  with_server(() => {
    sign_in("ann")
    _ = send("ann", "{each("join bo", "leave", "remove bo")}\n".repeat(50).trim_end())
    expect 9_500 <= time_flood("ann", publish(), 50) <= 10_500
    expect 9_500 <= time_flood("ann", "leave", 50) <= 10_500
  })
}

test "reconnecting doesn't let a player start a new burst" {
  with_server(() => {
    sign_in("ann")
    expect time_flood("ann", publish(), 50) < 500
    expect send("laptop", hello("ann")) == "ok ann"
    expect time_flood("laptop", publish(), 50) > 9_000
  })
}

test "other requests are slowed to 100 a second, and don't hold up another player" {
  with_server(() => {
    for name in ["ann", "bo"] { sign_in(name) }
    wait(1s)
    expect 4_900 <= time_flood("ann", each("ping", "friends"), 3000) <= 5_500
    expect time_flood("bo", "ping", 100) < 500
  })
}

test "missing shares the pace of those other requests" {
  with_server(() => {
    arrive("ann", [])
    _ = time_flood("ann", "friends", 2500)
    expect 4_500 <= time_flood("ann", "missing", 500) <= 5_500
  })
}

test "a player may sign in 20 times at once, and then twice a second" {
  with_server(() => {
    heard = tasks.map_index(21, i => send("device-{i}", hello("ann")))
    expect heard.count(text => text.starts_with("ok ann")) == 20
    expect heard.count(text => text == "bye try_later") == 1

    // The refusal ends no other connection, and another player has their own count.
    expect heard.count(text => text == "ok ann") == 1
    sign_in("bo")

    for i in 0..30 {
      wait(500ms)
      expect send("laptop-{i}", hello("ann")) == "ok ann"
    }
  })
}

// ## Slow readers

test "a watcher who stops reading holds nobody up, and then skips to the latest answer" {
  with_server(() => {
    arrive("bo", ["ann"])
    arrive("ann", ["bo"])
    expect receive("bo") == "notice ann joinable"

    fill_connection("ann")

    for line in [publish(mode: "solo"), publish(version: "2"), publish(maps: "port")] {
      expect send("bo", line).starts_with("ok")
    }

    heard = receive("ann").lines().filter(line => line.starts_with("notice ")).join("\n")
    expect heard == "notice bo maps"
  })
}

test "a player who stops reading can be moved, and is then told only their latest party" {
  with_server(() => {
    gather()
    fill_connection("ann")

    for (name, line) in [("bo", "join ann"), ("cy", "join ann"), ("cy", "remove bo")] {
      expect send(name, line).starts_with("ok")
    }

    heard = receive("ann").lines().filter(line => not line.starts_with("ok ")).join("\n")
    expect heard == "party ann,cy squad\nnotice cy together"
  })
}
