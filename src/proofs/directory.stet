// Which players an answer can depend on.
part of directory

// Whether the player called `member` is visible, and is in the watcher's party or in the party of a
// friend who lets the watcher see them.
pub spec fn Directory.takes_part(self, member: Name, watcher: Player, friend: Name) -> Bool {
  player = @listed(member) else return false
  party = player.presence.party
  party == watcher.presence.party
    or (@listed(friend) is some(host)
      and host.presence.party == party
      and host.contacts.relations.get(watcher.name) == some(:friend))
}

// A change to one player can only change the answers that they take part in, before or after it.
pub proof fn only_participants_change_an_answer(
  before: Directory,
  after: Directory,
  changed: Name,
  watcher: Player,
  friend: Name,
) {
  require every other: Name {
    other == changed or identical(before.listed(other), after.listed(other))
  }

  require not before.takes_part(changed, watcher, friend)
  require not after.takes_part(changed, watcher, friend)
  claim before.true_answer(watcher, friend) == after.true_answer(watcher, friend)

  if friend != changed
      and before.listed(friend) is some(host)
      and host.contacts.relations.get(watcher.name) == some(:friend) {
    only_members_change_a_party(before, after, changed, watcher)
    only_members_change_a_party(before, after, changed, host)
  }
}

pub proof fn same_listings_same_answer(a: Directory, b: Directory, watcher: Player, friend: Name) {
  require every name: Name { identical(a.listed(name), b.listed(name)) }
  claim a.true_answer(watcher, friend) == b.true_answer(watcher, friend)

  prove identical(a.members(watcher), b.members(watcher))

  if a.listed(friend) is some(host) { prove identical(a.members(host), b.members(host)) }
}

proof fn only_members_change_a_party(
  before: Directory,
  after: Directory,
  changed: Name,
  player: Player,
) {
  require every other: Name {
    other == changed or identical(before.listed(other), after.listed(other))
  }

  require before.listed(changed)?.presence.party != player.presence.party
  require after.listed(changed)?.presence.party != player.presence.party
  claim before.is_party_confirmed(player) == after.is_party_confirmed(player)
  claim if before.is_party_confirmed(player) {
    identical(before.members(player), after.members(player))
  }
}

// ## Why it doesn't show who made a block

pub spec fn Directory.agrees_with(self, viewer: Player) -> Bool {
  identical(@listed(viewer.name) else viewer, viewer)
}

// The two have a block, or the viewer can't see one of them.
pub spec fn Directory.is_pair_blocked_or_absent(self, viewer: Player, pair: (Name, Name)) -> Bool {
  one = @seen_by(viewer, pair.0) else return true
  other = @seen_by(viewer, pair.1) else return true
  players.have_a_block(one, other)
}

// If a join would bring the pair together, it's unavailable whoever made their block. If not, what
// they've said about each other plays no part.
pub proof fn answer_ignores_block_direction(
  a: Directory,
  b: Directory,
  pair: (Name, Name),
  watchers: (Player, Player),
  friend: Name,
) {
  require every name: Name {
    players.differ_only_between(a.listed(name), b.listed(name), pair)
  }

  require players.differ_only_between(watchers.0, watchers.1, pair)
  require a.agrees_with(watchers.0) and b.agrees_with(watchers.1)
  require a.is_pair_blocked_or_absent(watchers.0, pair)
    and b.is_pair_blocked_or_absent(watchers.1, pair)
  require (watchers.0.name, friend) != pair and (friend, watchers.0.name) != pair
  claim a.true_answer(watchers.0, friend) == b.true_answer(watchers.1, friend)

  if a.listed(friend) is some(one) and b.listed(friend) is some(other) {
    members_ignore_block_direction(a, b, pair, watchers)
    members_ignore_block_direction(a, b, pair, (one, other))
    if a.is_party_confirmed(watchers.0) and a.is_party_confirmed(one) {
      everyone = one.presence.party + watchers.0.presence.party
      if everyone.has(pair.0) and everyone.has(pair.1) {
        either_block_direction_spoils_the_join(a, pair, watchers.0, one)

        // The same goes for the other direction.
        either_block_direction_spoils_the_join(b, pair, watchers.1, other)
      } else {
        joining.verdict_ignores_block_direction(
          (a.members(watchers.0), b.members(watchers.1)),
          (a.members(one), b.members(other)),
          pair,
        )
      }
    }
  }
}

proof fn members_ignore_block_direction(
  a: Directory,
  b: Directory,
  pair: (Name, Name),
  seen: (Player, Player),
) {
  require every name: Name {
    players.differ_only_between(a.listed(name), b.listed(name), pair)
  }

  require players.differ_only_between(seen.0, seen.1, pair)
  claim a.is_party_confirmed(seen.0) == b.is_party_confirmed(seen.1)
  claim joining.all_differ_only_between(a.members(seen.0), b.members(seen.1), pair)
  claim every member in a.members(seen.0) { seen.0.presence.party.has(member.name) }
}

proof fn either_block_direction_spoils_the_join(
  listing: Directory,
  pair: (Name, Name),
  watcher: Player,
  host: Player,
) {
  require identical(listing.listed(host.name), some(host))
    and listing.is_pair_blocked_or_absent(watcher, pair)
  require listing.is_party_confirmed(watcher) and listing.is_party_confirmed(host)
  require (host.presence.party + watcher.presence.party).has(pair.0)
  require (host.presence.party + watcher.presence.party).has(pair.1)
  require listing.agrees_with(watcher)
  claim joining.verdict(listing.members(watcher), listing.members(host)) is :unavailable

  everyone = listing.members(host) + listing.members(watcher)
  prove any member in everyone { identical(some(member), listing.seen_by(watcher, pair.0)) }
  prove any member in everyone { identical(some(member), listing.seen_by(watcher, pair.1)) }
}
