import ./samples { player }

fn directory_of(online: [Player]) -> Directory {
  var directory = Directory()
  for each_one in online { directory.update(each_one.name, each_one) }
  directory
}

test "a player is seen only by those whom they've made their friends" {
  directory = directory_of([player("bo", friends: ["ann"])])
  expect directory.answer(player("ann"), "bo") == :joinable
  expect directory.answer(player("cy"), "bo") == :offline
  expect directory.answer(player("ann"), "nobody") == :offline
}

test "a player who goes invisible or offline is no longer seen" {
  var directory = directory_of([player("bo", friends: ["ann"])])
  directory.update("bo", each(none, some(player("bo", privacy: :invisible, friends: ["ann"]))))
  expect directory.answer(player("ann"), "bo") == :offline
}

test "an invisible player still sees their friends, with their own companions counted" {
  ann = player("ann", party: ["ann", "cy"], privacy: :invisible)
  cy = player("cy", party: ["ann", "cy"])
  directory = directory_of([ann, cy, player("bo", places: 2, friends: ["ann", "cy"])])
  expect directory.answer(ann, "bo") == :full
  expect directory.answer(cy, "bo") == :unavailable
}

test "members of one party are together" {
  bo = player("bo", party: ["ann", "bo"], privacy: :closed, friends: ["ann"])
  expect directory_of([bo]).answer(player("ann", party: ["ann", "bo"]), "bo") == :together
}

test "a party counts only when every member is visible and lists it" {
  ann = player("ann", friends: ["bo"])
  bo = player("bo", party: ["bo", "cy"], friends: ["ann"])
  var directory = directory_of([ann, bo, player("cy", party: ["bo", "cy"])])
  expect directory.answer(ann, "bo") == :joinable
  expect directory.answer(bo, "ann") == :joinable

  directory.update(
    "cy",
    each(
      none,
      some(player("cy", party: ["bo", "cy"], privacy: :invisible)),
      some(player("cy")),
      some(player("cy", party: ["bo", "cy", "di"])),
    ),
  )
  expect directory.answer(ann, "bo") == :unavailable
  expect directory.answer(bo, "ann") == :unavailable
}

test "a block by a member whom the watcher doesn't know counts" {
  bo = player("bo", party: ["bo", "cy"], friends: ["ann"])
  cy = player("cy", party: ["bo", "cy"], blocks: ["ann"])
  expect directory_of([bo, cy]).answer(player("ann"), "bo") == :unavailable
}
