// Which players an answer can depend on.
part of directory

// Whether the player called `member` is visible, and is in the watcher's party or in the party of a
// friend who lets the watcher see them.
pub spec fn Directory.takes_part(self, member: Name, watcher: Player, friend: Name) -> Bool {
  player = @listed(member) else return false
  party = player.presence.party
  party == watcher.presence.party
    or (@listed(friend) is some(host)
      and host.presence.party == party
      and host.contacts.relations.get(watcher.name) == some(:friend))
}

// A change to one player can only change the answers that they take part in, before or after it.
pub proof fn outsiders_dont_matter(
  before: Directory,
  after: Directory,
  changed: Name,
  watcher: Player,
  friend: Name,
) {
  require every other: Name {
    other == changed or identical(before.listed(other), after.listed(other))
  }

  require not before.takes_part(changed, watcher, friend)
  require not after.takes_part(changed, watcher, friend)
  claim before.true_answer(watcher, friend) == after.true_answer(watcher, friend)

  if friend != changed
      and before.listed(friend) is some(host)
      and host.contacts.relations.get(watcher.name) == some(:friend) {
    party_is_unaffected(before, after, changed, watcher)
    party_is_unaffected(before, after, changed, host)
  }
}

pub proof fn only_listings_matter(a: Directory, b: Directory, watcher: Player, friend: Name) {
  require every name: Name { identical(a.listed(name), b.listed(name)) }
  claim a.true_answer(watcher, friend) == b.true_answer(watcher, friend)

  prove identical(a.members(watcher), b.members(watcher))

  if a.listed(friend) is some(host) { prove identical(a.members(host), b.members(host)) }
}

proof fn party_is_unaffected(before: Directory, after: Directory, changed: Name, player: Player) {
  require every other: Name {
    other == changed or identical(before.listed(other), after.listed(other))
  }

  require before.listed(changed)?.presence.party != player.presence.party
  require after.listed(changed)?.presence.party != player.presence.party
  claim before.is_party_confirmed(player) == after.is_party_confirmed(player)
  claim if before.is_party_confirmed(player) {
    identical(before.members(player), after.members(player))
  }
}

// To a watcher, a player who has blocked them is just like one who isn't listed.
pub proof fn blockers_dont_matter(
  a: Directory,
  b: Directory,
  player: Name,
  watcher: Player,
  friend: Name,
) {
  require every other: Name {
    other == player or identical(a.listed(other), b.listed(other))
  }

  require player != watcher.name
  require if a.listed(player) is some(blocker) { blocker.contacts.has_blocked(watcher.name) }
  require if b.listed(player) is some(blocker) { blocker.contacts.has_blocked(watcher.name) }
  claim a.true_answer(watcher, friend) == b.true_answer(watcher, friend)

  if friend != player and a.listed(friend) is some(host) {
    if watcher.presence.party.has(player) or host.presence.party.has(player) {
      blocker_spoils_the_join(a, player, watcher, host)
      blocker_spoils_the_join(b, player, watcher, host)
    } else {
      prove identical(a.members(watcher), b.members(watcher))
      prove identical(a.members(host), b.members(host))
    }
  }
}

proof fn blocker_spoils_the_join(listing: Directory, player: Name, watcher: Player, host: Player) {
  require player != watcher.name and player != host.name
  require watcher.presence.party.has(player) or host.presence.party.has(player)
  require if listing.listed(player) is some(blocker) { blocker.contacts.has_blocked(watcher.name) }
  claim if listing.is_party_confirmed(watcher) and listing.is_party_confirmed(host) {
    joining.verdict(listing.members(watcher), listing.members(host)) is :unavailable
  }

  if listing.is_party_confirmed(watcher)
      and listing.is_party_confirmed(host)
      and listing.listed(player) is some(blocker) {
    everyone = listing.members(host) + listing.members(watcher)
    prove any member in everyone { identical(member, watcher) }
    prove any member in everyone { identical(member, blocker) }
  }
}
