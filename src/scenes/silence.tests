// A player goes offline a minute after their last request, whatever they're being sent.
import tasks
import server/scenarios { set_disk_fault, wait, write_bytes, write_bytes_until }
import ../main { fan_names, with_server }
import ./clients {
  arrive, count_replies, hello, make_long_list_of_blocks, publish, receive, send, sign_in,
}

with scenarios

// The fan changes their version four times a second, for that long.
fn keep_changing(fan: Str, time: Duration) {
  began = Clock.monotonic()
  for turn in 1..=time.ms() / 250 {
    _ = tasks.sleep(began + 250ms * turn - Clock.monotonic())
    _ = write_bytes(fan, "{publish(version: "{1 + turn % 2}")}\n", 0s)
  }
}

// Ann watches Bo, whose fans keep changing for that long while the scene runs.
fn with_busy_friends(fans: Size, time: Duration, scene: fn()) {
  names = fan_names(fans)
  with_server(() => {
    _ = tasks.map(names, name => arrive(name, ["bo"]))
    arrive("bo", names + ["ann"])
    arrive("ann", ["bo"])
    _ = receive("bo")
    _ = tasks.all(scene, () => tasks.map(names, name => keep_changing(name, time)))
  }, fans)
}

// Ann keeps pinging for up to that long. Returns her next notice, and how long it took to come.
fn next_notice(limit: Duration) -> (Text, Duration)? {
  began = Clock.monotonic()
  while Clock.monotonic() - began < limit {
    heard = write_bytes_until("ann", "ping\n", 10s, reply => reply.bytes().contains("notice "))
    if heard.bytes().utf8_lossy().lines().first_where(line => line != "ok") is some(line) {
      return (line, Clock.monotonic() - began)
    }
  }

  none
}

fn expect_offline_in_a_minute() {
  expect next_notice(200s) is some(("notice bo offline", delay)) and 58s <= delay <= 62s
}

// Bo sends these bytes, and reads for that long or until he's cut off. Returns all but his notices.
fn read_for(time: Duration, bytes: Str = "") -> Text {
  heard = write_bytes_until("bo", bytes, time, _ => false).bytes().utf8_lossy()
  heard.lines().filter(line => not line.starts_with("notice ")).join("\n")
}

test "a silent client is dropped after a minute, and a ping puts that off" {
  with_server(() => {
    sign_in("ann")
    wait(50s)
    expect send("ann", "ping") == "ok"
    wait(50s)
    expect receive("ann") == ""
    wait(11s)
    expect receive("ann") == "bye idle"
  })
}

test "a request that's refused isn't silence" {
  with_server(() => {
    began = Clock.monotonic()
    sign_in("ann")
    wait(50s)
    expect send("ann", "leave") == "error unpublished"
    expect write_bytes("ann", "", 200s).bytes() == "bye idle\n"
    expect 108s <= Clock.monotonic() - began <= 112s
  })
}

test "a frozen player goes offline after a minute, however much he's being sent" {
  with_busy_friends(each(0, 50, 100), 62s, () => {
    _ = write_bytes("bo", "ping\n", 0s)
    expect_offline_in_a_minute()
  })
}

test "a player who reads and keeps pinging stays online" {
  with_busy_friends(50, 100s, () => {
    _ = tasks.all(
      () => for _ in 0..5 { expect read_for(20s, "ping\n") == "ok" },
      () => { expect next_notice(100s) is none },
    )
  })
}

test "requests that are waiting their turn aren't silence" {
  with_busy_friends(50, 100s, () => {
    requests = List.filled_by(400, i => "friend other-{i}\n").join("")
    _ = tasks.all(
      () => {
        expect read_for(100s, requests) == "ok\n".repeat(400).trim_end()
      },
      () => { expect next_notice(100s) is none },
    )
  })
}

test "a save isn't silence, however long it takes" {
  with_busy_friends(0, 0s, () => {
    _ = tasks.all(
      () => {
        wait(50s)
        set_disk_fault(:slow(40s))
        expect write_bytes("bo", "block cy\n", 70s).bytes().is_empty()
        expect write_bytes("bo", "", 200s).bytes() == "ok\n"
        expect read_for(58s) == ""
        expect read_for(4s) == "bye idle"
      },
      () => { expect next_notice(170s) is none },
    )
  })
}

test "half a line doesn't put off the end of the minute" {
  with_busy_friends(1, 62s, () => {
    _ = tasks.all(
      () => {
        expect read_for(45s, "ping\n") == "ok"
        expect read_for(17s, "pi") == "bye idle"
      },
      () => expect_offline_in_a_minute(),
    )
  })
}

test "a frozen connection's minute doesn't run out on the one that replaced it" {
  with_busy_friends(50, 62s, () => {
    _ = write_bytes("bo", "ping\n", 0s)
    expect next_notice(50s) is none
    wait(each(9s, 10s, 10100ms, 11s))
    expect send("laptop", "{hello("bo")}\n{publish()}").starts_with("ok bo\nok")
    expect receive("ann").ends_with("notice bo joinable")
    expect next_notice(50s) is none
  })
}

test "a player who only reads is told that he's idle after a minute" {
  with_busy_friends(50, 62s, () => {
    _ = tasks.all(
      () => { expect read_for(62s, "ping\n") == "ok\nbye idle" },
      () => expect_offline_in_a_minute(),
    )
  })
}

// ## Generated requests

// Requests that Bo sends together. Ann sees each publish, and 20 of the lists fill his connection.
data Batch { lists: Size, publishes: Size } where lists <= 24 and 1 <= publishes <= 100
type Pause = Int where 0 <= it <= 57
type Batches = List<(Batch, Pause)> where it.size <= 2

fn Batch.lines(self, edit is_open: Bool) -> Text {
  var lines = ""
  for i in 0..@publishes {
    is_open = not is_open
    lines.add("{publish(privacy: if is_open { "open" } else { "closed" })}\n")
    if i == 0 { lines.add("blocks\n".repeat(@lists)) }
  }

  lines
}

// Bo reads as he sends the earlier batches, with a pause after each. Then he sends the last.
fn play_batches(earlier: Batches, last: Batch, keeps_reading: Bool) {
  var is_open = true
  for (batch, pause) in earlier {
    size = batch.lists + batch.publishes
    lines = batch.lines(edit is_open)
    heard = write_bytes_until("bo", lines, 30s, reply => count_replies(reply.bytes()) == size)
    expect count_replies(heard.bytes()) == size
    expect read_for(1s * pause) == ""
  }

  lines = last.lines(edit is_open)
  if keeps_reading {
    heard = read_for(90s, lines)
    expect count_replies(heard) == last.lists + last.publishes and heard.ends_with("\nbye idle")
  } else {
    _ = write_bytes("bo", lines, 0s)
  }
}

test "anyone goes offline a minute after their last request" (earlier: Batches, last: Batch) {
  set_time_limit(120s)
  keeps_reading = each(false, true)
  with_busy_friends(8, 75s * (earlier.size + 1), () => {
    make_long_list_of_blocks("bo")
    _ = tasks.all(
      () => play_batches(earlier, last, keeps_reading),
      () => loop {
        (notice, delay) = next_notice(70s) else panic("Bo is still online after 70 seconds")
        if notice != "notice bo offline" { continue }
        expect 58s <= delay <= 62s
        break
      },
    )
  })
}
