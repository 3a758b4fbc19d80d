// Why the hub marks every answer that changes, and why a hidden player changes none.
part of hub

// Whether a change to the player called `name` could change this answer.
spec fn Hub.depends_on(self, watcher: Name, friend: Name, name: Name) -> Bool {
  @published(watcher) is some(player)
    and player.contacts.has_friend(friend)
    and (watcher == name or @directory.takes_part(name, player, friend))
}

spec fn Hub.only_adds_marks(self, was: Hub) -> Bool {
  identical(self, Hub { ..was, stale: @stale }) and @keeps_marks(was)
}

spec fn Hub.keeps_marks(self, was: Hub) -> Bool {
  every watcher: Name {
    every friend: Name {
      if was.is_stale(watcher, friend) { @is_stale(watcher, friend) }
    }
  }
}

spec fn Hub.has_marked(self, member: Player, friend: Name) -> Bool {
  is_seen = member.is_visible() and @is_watching(friend, member.name)
  @is_stale(member.name, friend) and (not is_seen or @is_stale(friend, member.name))
}

spec fn Hub.has_marked_party(self, party: [Name]) -> Bool {
  every name: Name {
    if @published(name) is some(member) and member.presence.party == party {
      every friend: Name {
        if member.contacts.has_friend(friend) { @has_marked(member, friend) }
      }
    }
  }
}

proof fn only_dependents_change(before: Hub, after: Hub, name: Name) {
  require after.has_same_sessions(before, but: name)
  claim every watcher: Name {
    every friend: Name {
      before.true_answer(watcher, friend) == after.true_answer(watcher, friend)
        or before.depends_on(watcher, friend, name)
        or after.depends_on(watcher, friend, name)
    }
  } by {
    is_unchanged_or_dependent(before, after, name, watcher, friend)
  }
}

proof fn is_unchanged_or_dependent(
  before: Hub,
  after: Hub,
  name: Name,
  watcher: Name,
  friend: Name,
) {
  require after.has_same_sessions(before, but: name)
  claim before.true_answer(watcher, friend) == after.true_answer(watcher, friend)
    or before.depends_on(watcher, friend, name)
    or after.depends_on(watcher, friend, name)

  if before.published(watcher) is some(player)
      and watcher != name
      and not before.directory.takes_part(name, player, friend)
      and not after.directory.takes_part(name, player, friend) {
    directory.outsiders_dont_matter(before.directory, after.directory, name, player, friend)
  }
}

proof fn same_sessions_same_answers(a: Hub, b: Hub) {
  require a.has_same_sessions(b, but: none)
  claim every watcher: Name {
    every friend: Name {
      a.true_answer(watcher, friend) == b.true_answer(watcher, friend)
    }
  } by {
    if a.published(watcher) is some(player) {
      directory.only_listings_matter(a.directory, b.directory, player, friend)
    }
  }
}

pub proof fn hidden_players_dont_matter(a: Hub, b: Hub, player: Name, watcher: Name) {
  require a.differs_only_in(b, player) and watcher != player
  require a.hides(player, watcher) and b.hides(player, watcher)
  claim every friend: Name {
    a.true_answer(watcher, friend) == b.true_answer(watcher, friend)
  } by {
    if a.published(watcher) is some(viewer) {
      directory.blockers_dont_matter(a.directory, b.directory, player, viewer, friend)
    }
  }
}
