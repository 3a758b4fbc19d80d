// Signing in, the lines that a connection accepts, and one connection replacing another.
import tasks
import server/scenarios { checkpoint, close, send_sigterm, wait, write_bytes }
import ../main { with_server }
import ./clients {
  arrive, hello, make_long_list_of_blocks, publish, receive, send, sign_in, time_flood,
}

with scenarios

// ## Signing in and sending lines

test "nothing works without a good token" {
  with_server(() => {
    (line, goodbye) = each(("ping", "bye bad_command\n"), ("hello guess", "bye bad_token\n"))
    reply = write_bytes("stranger", "{line}\n{hello("ann")}\n", 1s)
    expect reply.bytes() == goodbye
    expect reply.is_closed()
  })
}

test "a line that isn't a request closes the connection" {
  with_server(() => {
    sign_in("ann")
    (line, goodbye) = each(("dance", "bye bad_command\n"), ("x".repeat(32_769), "bye too_long\n"))
    reply = write_bytes("ann", "ping\n{line}\nping\n", 1s)
    expect reply.bytes() == "ok\n{goodbye}"
    expect reply.is_closed()
  })
}

test "a line may end in a carriage return, and have any spaces or tabs around its words" {
  with_server(() => {
    sign_in("ann")
    expect send("ann", "ping\r") == "ok"
    expect send("ann", "  friend\tbo ") == "ok"
    expect send("ann", "friends") == "ok bo"
  })
}

test "an empty line, capitals, a second hello and bytes that aren't text are bad commands" {
  with_server(() => {
    sign_in("ann")
    not_text = concat(["friend ", [u8(0xFF)]])
    line = each(concat([""]), concat(["PING"]), concat([hello("ann")]), not_text)
    reply = write_bytes("ann", concat([line, "\n"]), 1s)
    expect reply.bytes() == "bye bad_command\n"
    expect reply.is_closed()
  })
}

test "the first line may be 1 KB, and later ones 32 KB" {
  with_server(() => {
    expect send("stranger", hello("ann").pad_end(1025)) == "bye too_long"
    expect send("ann", hello("ann").pad_end(1024)) == "ok ann"
    expect send("ann", "ping".pad_end(32_768)) == "ok"
  })
}

test "the first line has to begin within 10 seconds" {
  with_server(() => {
    expect write_bytes("stranger", "", 9s).bytes().is_empty()
    expect write_bytes("stranger", "", 2s).bytes() == "bye idle\n"
  })
}

test "a client can't hold a connection by sending its first line a byte at a time" {
  with_server(() => {
    for _ in 0..4 { expect write_bytes("stranger", "h", 7s).bytes().is_empty() }
    expect write_bytes("stranger", "h", 7s).bytes() == "bye idle\n"
  })
}

test "a later line that's left unfinished ends the connection after 30 seconds" {
  with_server(() => {
    sign_in("ann")
    began = Clock.monotonic()
    expect write_bytes("ann", "pi", 200s).bytes() == "bye idle\n"
    expect 28s <= Clock.monotonic() - began <= 32s
  })
}

test "however a player's connection ends, they go offline" {
  with_server(() => {
    arrive("bo", ["ann"])
    wait(30s)
    arrive("ann", ["bo"])
    match each(0..4) {
      0 => close("bo")
      1 => wait(40s)
      2 => expect send("bo", publish(privacy: "hidden")).ends_with("bye bad_privacy")
      else => expect send("laptop", hello("bo")) == "ok bo"
    }

    expect receive("ann") == "notice bo offline"
  })
}

// ## Replaced connections

test "a player's newest connection replaces the one before" {
  with_server(() => {
    sign_in("ann")
    expect send("laptop", hello("ann")) == "ok ann"
    expect receive("ann") == "bye replaced"
    expect send("laptop", "ping") == "ok"
  })
}

test "when a player signs in three times at once, one connection is left" {
  with_server(() => {
    heard = simulate(only: [], () => tasks.map_index(3, i => {
      send("device-{i}", hello("ann")) + receive("device-{i}")
    }))

    expect heard.count(text => text == "ok ann") == 1
    expect heard.count(text => text.ends_with("bye replaced")) == 2
  })
}

test "an unblock that's waiting its turn is dropped when its connection is replaced" {
  with_server(() => {
    arrive("ann", [])
    _ = write_bytes("ann", "unblock bo\n".repeat(100), 0s)
    wait(2s + 50ms * each(0..4))
    expect send("laptop", "{hello("ann")}\nblock bo") == "ok ann\nok"

    wait(1s)
    expect receive("ann").ends_with("bye replaced")
    expect send("laptop", "blocks") == "ok bo"
  })
}

// A shutdown waits for each connection that's still busy, so a quick one shows that there's none.
test "whatever a player's old connections were waiting for, they don't pile up" {
  with_server(() => {
    sign_in("ann")
    make_long_list_of_blocks("ann")

    // These leave them waiting to sign in, for a turn, and for a client that doesn't read.
    (flood, devices) = each(
      ("ping\n".repeat(10), 800),
      ("{publish()}\n".repeat(60), 40),
      ("blocks\n".repeat(100), 3),
    )
    for i in 0..devices {
      _ = write_bytes("device-{i}", "{hello("ann")}\n{flood}", 0s)
      _ = tasks.sleep(1ms)
    }

    wait(1s)
    _ = write_bytes("laptop", "{hello("ann")}\n", 0s)  // so that the last of them is replaced too
    wait(2s)
    since = checkpoint()
    send_sigterm()
    expect checkpoint().at - since.at < 1000
  })
}

test "connections that have been replaced don't use up their player's turns" {
  with_server(() => {
    sign_in("ann")
    _ = time_flood("ann", publish(), 50)
    for i in 0..10 {
      _ = write_bytes("device-{i}", "{hello("ann")}\n{publish()}\n", 0s)
      _ = tasks.sleep(1ms)
    }

    expect send("laptop", hello("ann")) == "ok ann"
    wait(1s)
    expect time_flood("laptop", publish(), 5) < 200
  })
}
