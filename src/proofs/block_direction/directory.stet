// Why a block's direction changes no answer, other than the two players' own about each other.
part of directory

pub spec fn Directory.agrees_with(self, viewer: Player) -> Bool {
  identical(@listed(viewer.name) else viewer, viewer)
}

// The two have a block, or the viewer can't see one of them.
pub spec fn Directory.is_pair_blocked_or_absent(self, viewer: Player, pair: (Name, Name)) -> Bool {
  one = @seen_by(viewer, pair.0) else return true
  other = @seen_by(viewer, pair.1) else return true
  players.have_a_block(one, other)
}

// If a join would bring the pair together, it's unavailable whoever made their block. If not, what
// they've said about each other plays no part.
pub proof fn answer_ignores_block_direction(
  a: Directory,
  b: Directory,
  pair: (Name, Name),
  watchers: (Player, Player),
  friend: Name,
) {
  require every name: Name {
    players.differ_only_between(a.listed(name), b.listed(name), pair)
  }

  require players.differ_only_between(watchers.0, watchers.1, pair)
  require a.agrees_with(watchers.0) and b.agrees_with(watchers.1)
  require a.is_pair_blocked_or_absent(watchers.0, pair)
    and b.is_pair_blocked_or_absent(watchers.1, pair)
  require (watchers.0.name, friend) != pair and (friend, watchers.0.name) != pair
  claim a.true_answer(watchers.0, friend) == b.true_answer(watchers.1, friend)

  if a.listed(friend) is some(one) and b.listed(friend) is some(other) {
    members_ignore_block_direction(a, b, pair, watchers)
    members_ignore_block_direction(a, b, pair, (one, other))
    if a.is_party_confirmed(watchers.0) and a.is_party_confirmed(one) {
      everyone = one.presence.party + watchers.0.presence.party
      if everyone.has(pair.0) and everyone.has(pair.1) {
        either_block_direction_spoils_the_join(a, pair, watchers.0, one)

        // The same goes for the other direction.
        either_block_direction_spoils_the_join(b, pair, watchers.1, other)
      } else {
        joining.verdict_ignores_block_direction(
          (a.members(watchers.0), b.members(watchers.1)),
          (a.members(one), b.members(other)),
          pair,
        )
      }
    }
  }
}

proof fn members_ignore_block_direction(
  a: Directory,
  b: Directory,
  pair: (Name, Name),
  seen: (Player, Player),
) {
  require every name: Name {
    players.differ_only_between(a.listed(name), b.listed(name), pair)
  }

  require players.differ_only_between(seen.0, seen.1, pair)
  claim a.is_party_confirmed(seen.0) == b.is_party_confirmed(seen.1)
  claim joining.all_differ_only_between(a.members(seen.0), b.members(seen.1), pair)
  claim every member in a.members(seen.0) { seen.0.presence.party.has(member.name) }
}

proof fn either_block_direction_spoils_the_join(
  listing: Directory,
  pair: (Name, Name),
  watcher: Player,
  host: Player,
) {
  require identical(listing.listed(host.name), some(host))
    and listing.is_pair_blocked_or_absent(watcher, pair)
  require listing.is_party_confirmed(watcher) and listing.is_party_confirmed(host)
  require (host.presence.party + watcher.presence.party).has(pair.0)
  require (host.presence.party + watcher.presence.party).has(pair.1)
  require listing.agrees_with(watcher)
  claim joining.verdict(listing.members(watcher), listing.members(host)) is :unavailable

  everyone = listing.members(host) + listing.members(watcher)
  prove any member in everyone { identical(some(member), listing.seen_by(watcher, pair.0)) }
  prove any member in everyone { identical(some(member), listing.seen_by(watcher, pair.1)) }
}
