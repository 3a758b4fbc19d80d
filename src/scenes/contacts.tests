// Friends and blocks, and saving them when the disk or the connection fails.
import tasks
import server/scenarios {
  close, power_loss, set_disk_fault, start, wait, write_bytes, write_bytes_until,
}
import ../main { with_server }
import ./clients { arrive, hello, publish, receive, send, sign_in }

with scenarios

test "a player's friends and blocks are their own, and survive a power failure" {
  with_server(() => {
    sign_in("ann")
    for line in ["friend di", "friend cy", "friend bo", "block cy", "block eve", "unblock eve"] {
      expect send("ann", line) == "ok"
    }

    power_loss()
    close("ann")
    start([])
    for name in ["ann", "cy"] { sign_in(name) }
    expect send("ann", "friends\nblocks") == "ok bo di\nok cy"
    expect send("cy", "friends\nblocks") == "ok\nok"
  })
}

test "a change of contacts that's refused changes nothing" {
  with_server(() => {
    sign_in("ann")
    expect send("ann", "block bo") == "ok"
    expect send("ann", "friend bo") == "error blocked_by_you"
    expect send("ann", "block ann") == "error yourself"

    set_disk_fault(:full)
    expect send("ann", "unblock bo") == "error try_again"
    expect send("ann", "friends\nblocks") == "ok\nok bo"
    expect send("ann", "block Cy") == "bye bad_name"
  })
}

test "a block over the limit is refused, and none is dropped to make room" {
  with_server(() => {
    sign_in("ann")
    names = List.filled_by(1000, i => i.zero_pad(3))
    blocks = names.map(name => "block {name}\n").join("")
    replies = write_bytes_until("ann", blocks, 30s, reply => reply.bytes().size >= 3000)
    expect replies.bytes() == "ok\n".repeat(1000)

    expect send("ann", "block bo") == "error too_many"
    expect send("ann", "blocks") == "ok {names.join(" ")}"
  })
}

test "a friend over the limit is refused, until a block makes room" {
  with_server(() => {
    sign_in("ann")
    friends = List.filled_by(1000, i => "friend f{i}\n").join("")
    replies = write_bytes_until("ann", friends, 30s, reply => reply.bytes().size >= 3000)
    expect replies.bytes() == "ok\n".repeat(1000)

    expect send("ann", "friend bo") == "error too_many"
    for line in ["friend f0", "block f0", "friend bo", "unblock f0"] {
      expect send("ann", line) == "ok"
    }

    expect send("ann", "friend f0") == "error too_many"
  })
}

// ## A disk that fails, or is slow

test "whatever fails, a confirmed block is kept" {
  with_server(() => {
    sign_in("ann")
    expect send("ann", "friend bo") == "ok"
    reply = simulate(() => send("ann", "block bo"))

    expect send("laptop", hello("ann")) == "ok ann"
    lists = send("laptop", "friends\nblocks")
    expect lists == "ok\nok bo" or (lists == "ok bo\nok" and reply != "ok")
  })
}

test "a player can go invisible while the disk is failing" {
  with_server(() => {
    arrive("ann", ["bo"])
    arrive("bo", ["ann"])
    expect receive("ann") == "notice bo joinable"
    set_disk_fault(:full)
    expect send("bo", "block ann") == "error try_again"
    expect send("bo", publish(privacy: "invisible")) == "ok"
    expect receive("ann") == "notice bo offline"
  })
}

test "a slow save doesn't hold back the reply before it" {
  with_server(() => {
    set_disk_fault(:slow(10s))
    expect send("ann", "{hello("ann")}\nfriend bo") == "ok ann"
  })
}

// ## A connection that's replaced as it saves

test "a block that's saved while its player reconnects reaches the new connection" {
  with_server(() => {
    arrive("ann", ["bo"])
    arrive("bo", ["ann"])
    set_disk_fault(:slow(2s))
    _ = tasks.all(
      () => send("ann", "block bo"),
      () => {
        wait(100ms)
        expect send("laptop", "{hello("ann")}\n{publish()}") == "ok ann\nok\nnotice bo joinable"
      },
    )

    expect receive("bo").ends_with("notice ann offline")
    expect send("laptop", "blocks") == "ok bo"
  })
}

test "a replaced connection finishes its save, however slow the disk is" {
  with_server(() => {
    arrive("ann", ["bo"])
    arrive("bo", ["ann"])
    set_disk_fault(:slow(10s))
    _ = write_bytes("ann", "block bo\n", 100ms)
    expect send("laptop", "{hello("ann")}\n{publish()}") == "ok ann\nok\nnotice bo joinable"
    _ = receive("bo")

    wait(40s)
    expect receive("bo") == "notice ann offline"
    expect receive("ann") == "ok\nbye replaced"
  })
}

test "a connection that's replaced as it waits for an earlier save doesn't wait any longer" {
  with_server(() => {
    sign_in("ann")
    set_disk_fault(:slow(10s))
    _ = write_bytes("ann", "block bo\n", 100ms)
    expect send("phone", hello("ann")) == "ok ann"
    _ = write_bytes("phone", "unblock bo\n", 100ms)
    expect send("laptop", hello("ann")) == "ok ann"
    wait(1s)
    expect receive("phone") == "bye replaced"
  })
}

// The store may save two changes that overlap in either order. The other players keep it busy.
test "an unblock on a connection that's being replaced can't undo the new connection's block" {
  with_server(() => {
    for name in ["ann", "cy", "di"] { sign_in(name) }
    expect send("ann", "block bo") == "ok"
    (_, _, _, heard) = simulate(
      only: [],
      () => tasks.all(
        () => send("cy", "friend bo"),
        () => send("di", "friend bo"),
        () => send("ann", "unblock bo"),
        () => send("laptop", "{hello("ann")}\nblock bo"),
      ),
    )

    expect heard == "ok ann\nok"
    expect send("laptop", "blocks") == "ok bo"
  })
}

// ## A connection that's stopped as it saves

// If a connection is stopped, as it may be when memory is short, the store finishes its save later.
test "a block whose connection was stopped as it saved counts once it's listed or repeated" {
  with_server(() => {
    sign_in("cy")
    simulate(only: [:task_panic], () => {
      _ = write_bytes("cy", "block ann\n", 0s)
      _ = send("laptop", hello("cy"))
    })

    // The new connection may be the one that was stopped.
    if write_bytes("laptop", "ping\n", 1s).is_closed() {
      expect send("laptop", hello("cy")) == "ok cy"
    }

    wait(5s)
    expect send("laptop", publish(party: "bo")) == "ok"
    arrive("bo", ["ann"], publish(party: "cy"))
    is_repeated = each(false, true)
    if is_repeated { expect send("laptop", "block ann") == "ok" }
    is_blocked = is_repeated or send("laptop", "blocks") == "ok ann"
    answer = if is_blocked { "unavailable" } else { "joinable" }

    sign_in("ann")
    expect send("ann", "friend bo\n{publish()}") == "ok\nok\nnotice bo {answer}"
  })
}

test "wherever a change of contacts is stopped, the notices agree with what was saved" {
  with_server(() => {
    sign_in("cy")
    (earlier, stopped) = each(
      ("friend", "block"),
      ("block", "unblock"),
      ("friend", "unfriend"),
      ("unfriend", "friend"),
    )
    expect send("cy", "{earlier} ann") == "ok"
    simulate(only: [:task_panic], () => {
      _ = write_bytes("cy", "{stopped} ann\n", 0s)
      _ = send("laptop", hello("cy"))
    })

    if write_bytes("laptop", "ping\n", 1s).is_closed() {
      expect send("laptop", hello("cy")) == "ok cy"
    }

    wait(5s)
    expect send("laptop", publish(party: "bo")).starts_with("ok")
    arrive("bo", ["ann"], publish(party: "cy"))
    sign_in("ann")
    heard = send("ann", "friend bo\nfriend cy\n{publish()}")

    _ = receive("laptop")
    (bo, cy) = match send("laptop", "friends\nblocks") {
      "ok ann\nok" => ("joinable", "joinable")
      "ok\nok ann" => ("unavailable", "offline")
      else => ("joinable", "offline")
    }

    expect heard == "ok\nok\nok\nnotice bo {bo}\nnotice cy {cy}"
  })
}

test "an unblock whose connection is stopped can't undo the new connection's block" {
  with_server(() => {
    for name in ["ann", "cy"] { sign_in(name) }
    expect send("ann", "block bo") == "ok"
    (_, _, heard) = simulate(
      only: [:task_panic],
      () => tasks.all(
        () => send("cy", "friend bo"),
        () => send("ann", "unblock bo"),
        () => send("laptop", "{hello("ann")}\nblock bo"),
      ),
    )

    wait(5s)
    if heard == "ok ann\nok" {
      expect send("phone", "{hello("ann")}\nblocks") == "ok ann\nok bo"
    }
  })
}
