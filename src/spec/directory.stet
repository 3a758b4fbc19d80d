// What a watcher should be told about a friend, and whom that depends on, as the claims word it.
part of directory

pub spec fn Directory.listed(self, name: Name) -> Player? { @visible.get(name) }

// Players always see themselves.
spec fn Directory.seen_by(self, viewer: Player, name: Name) -> Player? {
  if name == viewer.name { viewer } else { @visible.get(name) }
}

spec fn Directory.is_party_confirmed(self, player: Player) -> Bool {
  every name in player.presence.party {
    @seen_by(player, name) is some(member) and member.presence.party == player.presence.party
  }
}

// This only makes sense for a party that's confirmed.
spec fn Directory.members(self, player: Player) -> [Player] {
  player.presence.party.map(name => @seen_by(player, name) else player)
}

// What a watcher should be told about the player called `name`.
pub spec fn Directory.true_answer(self, watcher: Player, name: Name) -> Answer {
  opaque
  host = @listed(name) else return :offline
  if host.contacts.relations.get(watcher.name) != some(:friend) { return :offline }
  if host.presence.party == watcher.presence.party { return :together }
  if not @is_party_confirmed(watcher) or not @is_party_confirmed(host) { return :unavailable }
  joining.verdict(@members(watcher), @members(host))
}

// Whether the player called `member` is visible, and is in the watcher's party or in the party of a
// friend who lets the watcher see them.
pub spec fn Directory.takes_part(self, member: Name, watcher: Player, friend: Name) -> Bool {
  player = @listed(member) else return false
  party = player.presence.party
  party == watcher.presence.party
    or (@listed(friend) is some(host)
      and host.presence.party == party
      and host.contacts.relations.get(watcher.name) == some(:friend))
}
