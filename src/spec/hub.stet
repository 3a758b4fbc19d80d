// The words for claims about the hub's sessions, answers, missing companions and marks.
part of hub

// ## Sessions

spec fn is_listing_of(listing: Player?, latest: Session?) -> Bool {
  if latest is some(session)
      and session.presence is some(presence)
      and presence.privacy is not :invisible {
    listing is some(player)
      and identical(player.presence, presence)
      and identical(player.contacts, session.contacts)
  } else {
    listing is none
  }
}

spec fn Hub.published(self, name: Name) -> Player? {
  session = try @sessions.get(name)
  presence = try session.presence
  if presence.party.has(name) {
    Player { name, presence, contacts: session.contacts }
  } else {
    none
  }
}

spec fn Hub.lists(self, name: Name, party: [Name]) -> Bool {
  @sessions.get(name) is some(session)
    and session.presence is some(presence)
    and presence.party == party
}

// Whether the player is offline, hasn't published, is invisible or has blocked the watcher.
pub spec fn Hub.hides(self, player: Name, watcher: Name) -> Bool {
  session = @sessions.get(player) else return true
  presence = session.presence else return true
  presence.privacy is :invisible or session.contacts.relations.get(watcher) == some(:blocked)
}

spec fn Hub.is_party_due(self, name: Name) -> Bool {
  @sessions.get(name) is some(session) and session.is_party_due
}

spec fn Hub.is_still_signed_in(self, was: Hub, name: Name) -> Bool {
  was.sessions.get(name) is some(session) and @sessions.get(name)?.login_id == session.login_id
}

spec fn Hub.has_kept(self, was: Hub, name: Name) -> Bool {
  identical(@sessions.get(name), was.sessions.get(name))
}

spec fn Hub.has_same_sessions(self, was: Hub, but: Name?) -> Bool {
  every name: Name {
    but == name or identical(@sessions.get(name), was.sessions.get(name))
  }
}

// The two have a block, or one of them is offline or hasn't published.
spec fn Hub.is_pair_blocked_or_absent(self, pair: (Name, Name)) -> Bool {
  one = @published(pair.0) else return true
  other = @published(pair.1) else return true
  players.have_a_block(one, other)
}

// ## Answers

// What a watcher should have been told about a friend. It's none until the watcher has published,
// and for anyone who isn't their friend.
pub spec fn Hub.true_answer(self, watcher: Name, friend: Name) -> Answer? {
  player = try @published(watcher)
  if player.contacts.relations.get(friend) != some(:friend) { return none }
  @directory.true_answer(player, friend)
}

pub spec fn Hub.is_stale(self, watcher: Name, friend: Name) -> Bool {
  @stale.get(watcher) is some(friends) and friends.has(friend)
}

pub spec fn Hub.marks_changes_since(self, was: Hub, watcher: Name) -> Bool {
  every friend: Name {
    has_changed = @true_answer(watcher, friend) != was.true_answer(watcher, friend)
    if @is_still_signed_in(was, watcher) and (has_changed or was.is_stale(watcher, friend)) {
      @is_stale(watcher, friend)
    }
  }
}

// ## Missing companions

spec fn Hub.true_missing(self, asker: Player) -> [(Name, Absence)] {
  asker.presence.party.filter_map(name => (name, try @true_absence(asker, name)))
}

spec fn Hub.true_absence(self, asker: Player, name: Name) -> Absence? {
  if name == asker.name { return none }
  if @hides(name, asker.name) { return :offline }
  if @lists(name, asker.presence.party) { return none }
  relation = @sessions.get(name)?.contacts.relations.get(asker.name)
  if relation == some(:friend) { :elsewhere } else { :offline }
}

// ## Marking answers as stale

// Whether a change to the player called `name` could change this answer.
spec fn Hub.depends_on(self, watcher: Name, friend: Name, name: Name) -> Bool {
  @published(watcher) is some(player)
    and player.contacts.has_friend(friend)
    and (watcher == name or @directory.takes_part(name, player, friend))
}

spec fn Hub.only_adds_marks(self, was: Hub) -> Bool {
  identical(self, Hub { ..was, stale: @stale }) and @keeps_marks(was)
}

spec fn Hub.keeps_marks(self, was: Hub) -> Bool {
  every watcher: Name {
    every friend: Name {
      if was.is_stale(watcher, friend) { @is_stale(watcher, friend) }
    }
  }
}

spec fn Hub.has_marked(self, member: Player, friend: Name) -> Bool {
  is_seen = member.is_visible() and @is_watching(friend, member.name)
  @is_stale(member.name, friend) and (not is_seen or @is_stale(friend, member.name))
}

spec fn Hub.has_marked_party(self, party: [Name]) -> Bool {
  every name: Name {
    if @published(name) is some(member) and member.presence.party == party {
      every friend: Name {
        if member.contacts.has_friend(friend) { @has_marked(member, friend) }
      }
    }
  }
}
