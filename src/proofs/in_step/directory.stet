// Why an answer only changes when a player who takes part in it does.
part of directory

// A change to one player can only change the answers that they take part in, before or after it.
pub proof fn only_participants_change_an_answer(
  before: Directory,
  after: Directory,
  changed: Name,
  watcher: Player,
  friend: Name,
) {
  require every other: Name {
    other == changed or identical(before.listed(other), after.listed(other))
  }

  require not before.takes_part(changed, watcher, friend)
  require not after.takes_part(changed, watcher, friend)
  claim before.true_answer(watcher, friend) == after.true_answer(watcher, friend)

  if friend != changed
      and before.listed(friend) is some(host)
      and host.contacts.relations.get(watcher.name) == some(:friend) {
    only_members_change_a_party(before, after, changed, watcher)
    only_members_change_a_party(before, after, changed, host)
  }
}

proof fn only_members_change_a_party(
  before: Directory,
  after: Directory,
  changed: Name,
  player: Player,
) {
  require every other: Name {
    other == changed or identical(before.listed(other), after.listed(other))
  }

  require before.listed(changed)?.presence.party != player.presence.party
  require after.listed(changed)?.presence.party != player.presence.party
  claim before.is_party_confirmed(player) == after.is_party_confirmed(player)
  claim if before.is_party_confirmed(player) {
    identical(before.members(player), after.members(player))
  }
}

pub proof fn same_listings_same_answer(a: Directory, b: Directory, watcher: Player, friend: Name) {
  require every name: Name { identical(a.listed(name), b.listed(name)) }
  claim a.true_answer(watcher, friend) == b.true_answer(watcher, friend)

  prove identical(a.members(watcher), b.members(watcher))

  if a.listed(friend) is some(host) { prove identical(a.members(host), b.members(host)) }
}
