test "each action, from each relation" {
  stranger = Contacts {}
  friend = Contacts { relations: Map.of_pairs([("bo", :friend)]) }
  blocked = Contacts { relations: Map.of_pairs([("bo", :blocked)]) }

  expect each(stranger, friend).relation_after(:friend, "bo") is some(:friend)
  expect blocked.relation_after(:friend, "bo") fails :blocked_by_you
  expect each(stranger, friend).relation_after(:unfriend, "bo") is none
  expect blocked.relation_after(:unfriend, "bo") is some(:blocked)
  expect each(stranger, friend, blocked).relation_after(:block, "bo") is some(:blocked)
  expect each(stranger, blocked).relation_after(:unblock, "bo") is none
  expect friend.relation_after(:unblock, "bo") is some(:friend)
}

test "friends and blocks each have their own limit, and a repeat takes no room" {
  var contacts = Contacts {}
  for i in 0..999 { contacts.relations["f{i}"] = :friend }
  expect contacts.relation_after(:friend, "bo") is some(:friend)

  contacts.relations["bo"] = :friend
  expect contacts.relation_after(:friend, "cy") fails :too_many
  expect contacts.relation_after(:friend, "bo") is some(:friend)

  for i in 0..999 { contacts.relations["b{i}"] = :blocked }
  expect contacts.relation_after(:block, "cy") is some(:blocked)

  contacts.relations["cy"] = :blocked
  expect contacts.relation_after(:block, "di") fails :too_many
  expect contacts.relation_after(:block, "cy") is some(:blocked)
}
