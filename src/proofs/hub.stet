// Why the hub marks every answer that changes, and why a hidden player changes none.
part of hub

// Whether a change to the player called `name` could change this answer.
spec fn Hub.depends_on(self, watcher: Name, friend: Name, name: Name) -> Bool {
  @published(watcher) is some(player)
    and player.contacts.has_friend(friend)
    and (watcher == name or @directory.takes_part(name, player, friend))
}

spec fn Hub.only_adds_marks(self, was: Hub) -> Bool {
  identical(self, Hub { ..was, stale: @stale }) and @keeps_marks(was)
}

spec fn Hub.keeps_marks(self, was: Hub) -> Bool {
  every watcher: Name {
    every friend: Name {
      if was.is_stale(watcher, friend) { @is_stale(watcher, friend) }
    }
  }
}

spec fn Hub.has_marked(self, member: Player, friend: Name) -> Bool {
  is_seen = member.is_visible() and @is_watching(friend, member.name)
  @is_stale(member.name, friend) and (not is_seen or @is_stale(friend, member.name))
}

spec fn Hub.has_marked_party(self, party: [Name]) -> Bool {
  every name: Name {
    if @published(name) is some(member) and member.presence.party == party {
      every friend: Name {
        if member.contacts.has_friend(friend) { @has_marked(member, friend) }
      }
    }
  }
}

proof fn only_dependents_change(before: Hub, after: Hub, name: Name) {
  require after.has_same_sessions(before, but: name)
  claim every watcher: Name {
    every friend: Name {
      before.true_answer(watcher, friend) == after.true_answer(watcher, friend)
        or before.depends_on(watcher, friend, name)
        or after.depends_on(watcher, friend, name)
    }
  } by {
    answer_changes_only_if_dependent(before, after, name, watcher, friend)
  }
}

proof fn answer_changes_only_if_dependent(
  before: Hub,
  after: Hub,
  name: Name,
  watcher: Name,
  friend: Name,
) {
  require after.has_same_sessions(before, but: name)
  claim before.true_answer(watcher, friend) == after.true_answer(watcher, friend)
    or before.depends_on(watcher, friend, name)
    or after.depends_on(watcher, friend, name)

  if before.published(watcher) is some(player)
      and watcher != name
      and not before.directory.takes_part(name, player, friend)
      and not after.directory.takes_part(name, player, friend) {
    directory.only_participants_change_an_answer(
      before.directory, after.directory, name, player, friend,
    )
  }
}

proof fn same_players_same_answers(a: Hub, b: Hub) {
  require every name: Name { identical(a.published(name), b.published(name)) }
  claim every watcher: Name {
    every friend: Name {
      a.true_answer(watcher, friend) == b.true_answer(watcher, friend)
    }
  } by {
    if a.published(watcher) is some(player) {
      directory.same_listings_same_answer(a.directory, b.directory, player, friend)
    }
  }
}

proof fn joinable_parties_are_whole(live: Hub, asker: Player, host: Player) {
  require identical(live.published(asker.name), some(asker))
  require identical(live.published(host.name), some(host))
  require live.directory.true_answer(asker, host.name) is :joinable
  claim asker.presence.party != host.presence.party
  claim every name in asker.presence.party { live.lists(name, asker.presence.party) }
  claim every name in host.presence.party { live.lists(name, host.presence.party) }

  unfold live.directory.true_answer(asker, host.name)
}

proof fn joining_makes_a_sound_party(before: Hub, after: Hub, asker: Player, friend: Name) {
  require identical(before.published(asker.name), some(asker)) and asker.is_visible()
  require before.directory.answer(asker, friend) is :joinable
  require after.has_joined(before, asker, friend)
  claim after.is_in_sound_party(asker.name)

  if before.published(friend) is some(host) and after.published(asker.name) is some(joined) {
    everyone = host.presence.party + asker.presence.party
    combined = joined.presence.party
    prove combined == (asker.presence.party + host.presence.party).sorted()
    prove every one: Name { combined.has(one) == everyone.has(one) }
    prove combined.size <= host.presence.mode.places
    prove every one in combined {
      before.published(one) is some(was)
        and after.published(one) is some(now)
        and now.presence.party == combined
        and combined.size <= now.presence.mode.places
        and now.presence.version == asker.presence.version
        and identical(now.presence.maps, was.presence.maps)
        and identical(now.contacts, was.contacts)
    }

    prove every one in combined { after.fits_in(one, combined, asker.presence.version) }
    prove any map: Text { before.all_own(everyone, map) }
    prove every map: Text {
      if before.all_own(everyone, map) { after.all_own(combined, map) }
    }

    prove any map: Text { after.all_own(combined, map) }
  }
}

proof fn absences_spoil_every_join(live: Hub, asker: Player) {
  claim every friend: Name {
    if live.directory.true_answer(asker, friend) is :joinable {
      every name in asker.presence.party { live.true_absence(asker, name) is none }
    }
  }
}
