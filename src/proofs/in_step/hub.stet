// Why the answers that the hub marks as stale include every one that changes.
part of hub

proof fn only_dependents_change(before: Hub, after: Hub, name: Name) {
  require after.has_same_sessions(before, but: name)
  claim every watcher: Name {
    every friend: Name {
      before.true_answer(watcher, friend) == after.true_answer(watcher, friend)
        or before.depends_on(watcher, friend, name)
        or after.depends_on(watcher, friend, name)
    }
  } by {
    answer_changes_only_if_dependent(before, after, name, watcher, friend)
  }
}

proof fn answer_changes_only_if_dependent(
  before: Hub,
  after: Hub,
  name: Name,
  watcher: Name,
  friend: Name,
) {
  require after.has_same_sessions(before, but: name)
  claim before.true_answer(watcher, friend) == after.true_answer(watcher, friend)
    or before.depends_on(watcher, friend, name)
    or after.depends_on(watcher, friend, name)

  if before.published(watcher) is some(player)
      and watcher != name
      and not before.directory.takes_part(name, player, friend)
      and not after.directory.takes_part(name, player, friend) {
    directory.only_participants_change_an_answer(
      before.directory, after.directory, name, player, friend,
    )
  }
}

proof fn same_players_same_answers(a: Hub, b: Hub) {
  require every name: Name { identical(a.published(name), b.published(name)) }
  claim every watcher: Name {
    every friend: Name {
      a.true_answer(watcher, friend) == b.true_answer(watcher, friend)
    }
  } by {
    if a.published(watcher) is some(player) {
      directory.same_listings_same_answer(a.directory, b.directory, player, friend)
    }
  }
}
