// Splitting a party that has a block in it, which mustn't show who made the block.
import server/scenarios { close }
import ../main { with_server }
import ./clients { exchange, gather, players, publish, quietly, receive, send, settle }

with scenarios

// Everyone arrives, and the first `size` of them make a party. Then the first of each pair blocks
// the second, and everyone reads their notices.
fn gather_and_block(blocks: List<(Text, Text)>, size: Size = 3) {
  members = players.first_items(size)
  gather(members.map(name => (name, publish(party: members.join(",")))))
  for (blocker, blocked) in blocks { settle(blocker, "block {blocked}") }
}

// A test that calls this runs with the block made by each of the two in turn.
fn either_way(one: Text, other: Text) -> (Text, Text) { each((one, other), (other, one)) }

const all_joinable = "notice ann joinable\nnotice bo joinable\nnotice cy joinable"

test "a player who blocks a companion and leaves seems to have disconnected" {
  with_server(() => {
    gather([("ann", publish(party: "bo")), ("bo", publish(party: "ann"))])
    exchange("ann", "block bo", [
      ("ann", "ok\nnotice cy unavailable\nnotice di unavailable"),
      ("bo", "notice ann offline\nnotice cy unavailable\nnotice di unavailable"),
      ("cy", "notice ann unavailable\nnotice bo unavailable"),
      ("di", "notice ann unavailable\nnotice bo unavailable"),
    ])
    exchange("ann", each("leave", "remove bo"), [
      ("ann", "ok\nparty ann squad\nnotice cy joinable\nnotice di joinable"),
      ("cy", "notice ann joinable"),
      ("di", "notice ann joinable"),
    ])
    exchange("bo", "remove ann", [
      ("bo", "ok\nparty bo squad\nnotice cy joinable\nnotice di joinable"),
      ("cy", "notice bo joinable"),
      ("di", "notice bo joinable"),
    ])
  })
}

test "a leave looks the same whoever made the block, and the others stay together" {
  with_server(() => {
    gather_and_block([either_way("ann", "bo")])
    exchange("ann", "leave", [
      ("ann", "ok\nparty ann squad\nnotice cy unavailable\nnotice di joinable"),
      ("bo", "party bo,cy squad\nnotice di joinable"),
      ("cy", "party bo,cy squad\nnotice ann unavailable\nnotice di joinable"),
      ("di", all_joinable),
    ])
    expect send("bo", "join di") == "ok\nparty bo,cy,di squad\nnotice di together"
  })
}

test "a player who is removed by his blocker hears what he would if she had dropped" {
  heard_by_bo = "party bo squad\nnotice cy unavailable\nnotice di joinable"
  with_server(() => {
    if each(false, true) {
      gather_and_block([])
      close("ann")
      for name in players[1..] { _ = receive(name) }
      expect send("cy", "remove bo").starts_with("ok")
      expect receive("bo") == heard_by_bo
    } else {
      gather_and_block([("ann", "bo")])
      exchange("ann", "remove bo", [
        ("ann", "ok\nparty ann,cy squad\nnotice di joinable"),
        ("bo", heard_by_bo),
        ("cy", "party ann,cy squad\nnotice bo unavailable\nnotice di joinable"),
        ("di", all_joinable),
      ])
    }
  })
}

test "a blocked companion can remove his blocker" {
  with_server(() => {
    gather_and_block([("ann", "bo")])
    exchange("bo", "remove ann", [
      ("ann", "party ann squad\nnotice cy unavailable\nnotice di joinable"),
      ("bo", "ok\nparty bo,cy squad\nnotice di joinable"),
      ("cy", "party bo,cy squad\nnotice ann unavailable\nnotice di joinable"),
      ("di", all_joinable),
    ])
    quietly("ann", "join cy", "error unavailable")
  })
}

test "removing someone else looks the same whoever made the block" {
  with_server(() => {
    gather_and_block([either_way("ann", "bo")], size: 4)
    stays = "party ann,bo,cy squad\nnotice di unavailable"
    exchange("ann", "remove di", [
      ("ann", "ok\n{stays}"),
      ("bo", stays),
      ("cy", stays),
      (
        "di",
        "party di squad\nnotice ann unavailable\nnotice bo unavailable\nnotice cy unavailable",
      ),
    ])
  })
}

test "a blocked companion is skipped if the third member is offline or invisible" {
  with_server(() => {
    gather_and_block([("ann", "bo")])
    is_hiding = each(false, true)
    if is_hiding {
      expect send("cy", publish(party: "*", privacy: "invisible")) == "ok"
    } else {
      close("cy")
    }

    for name in ["ann", "bo", "di"] { expect receive(name) == "notice cy offline" }

    expect send("ann", "leave") == "ok\nparty ann squad\nnotice di joinable"
    expect receive("bo") == ""
    expect receive("di") == "notice ann joinable"
    if is_hiding {
      expect receive("cy") == "party bo,cy squad\nnotice ann unavailable\nnotice bo unavailable"
    }
  })
}

test "a player can't find out which of two companions blocked the other" {
  with_server(() => {
    gather_and_block([either_way("bo", "cy")])
    exchange("ann", "block bo", [("ann", "ok"), ("bo", "notice ann offline")])
    exchange("ann", "remove cy", [
      ("ann", "ok\nparty ann,bo squad\nnotice cy unavailable"),
      ("cy", "party cy squad\nnotice ann unavailable\nnotice di joinable"),
      ("di", "notice cy joinable"),
    ])
    quietly("ann", "missing", "ok bo=elsewhere")
  })
}

test "when a party of two splits, a friend outside can't tell who made the block" {
  with_server(() => {
    gather_and_block([either_way("ann", "bo")], size: 2)
    for (sender, line) in [("ann", "leave"), ("bo", "remove ann")] {
      exchange(sender, line, [
        (sender, "ok\nparty {sender} squad\nnotice cy joinable\nnotice di joinable"),
        ("cy", "notice {sender} joinable"),
        ("di", "notice {sender} joinable"),
      ])
    }
  })
}

test "a companion who has a block with both of the others is skipped" {
  with_server(() => {
    (blocker, blocked) = either_way("cy", "bo")
    gather_and_block([either_way("ann", "bo"), (blocker, blocked)])
    exchange("ann", "leave", [
      ("ann", "ok\nparty ann squad\nnotice cy unavailable\nnotice di joinable"),
      ("cy", "party bo,cy squad\nnotice ann unavailable"),
      ("di", "notice ann joinable"),
    ])
    quietly("cy", "missing", if blocker == "cy" { "ok bo=elsewhere" } else { "ok bo=offline" })
  })
}

test "if the leaver has a block with both companions, they have to remove her themselves" {
  with_server(() => {
    gather_and_block([either_way("ann", "bo"), either_way("ann", "cy")])
    exchange("ann", "leave", [
      ("ann", "ok\nparty ann squad\nnotice di joinable"),
      ("di", "notice ann joinable"),
    ])
    exchange("bo", "remove ann", [
      ("bo", "ok\nparty bo,cy squad\nnotice di joinable"),
      ("cy", "party bo,cy squad\nnotice di joinable"),
      ("di", "notice bo joinable\nnotice cy joinable"),
    ])
  })
}

test "nobody is skipped if a fourth member has no block" {
  with_server(() => {
    gather_and_block([either_way("ann", "bo"), either_way("cy", "bo")], size: 4)
    stays = "party bo,cy,di squad"
    exchange("ann", "leave", [
      ("ann", "ok\nparty ann squad\nnotice cy unavailable\nnotice di unavailable"),
      ("bo", stays),
      ("cy", "{stays}\nnotice ann unavailable"),
      ("di", "{stays}\nnotice ann unavailable"),
    ])
  })
}
