// Why a hidden player changes no answer. The directory doesn't list one who is invisible, and one
// who has blocked the watcher spoils the same joins as one who isn't listed.
part of directory

// **Invisibility.** Whatever an invisible player publishes, and whoever their contacts are, they
// leave the directory exactly as if they had gone offline. The other claims only compare who is
// listed. This compares the whole directory, so it also rules out a trace that nothing reads yet,
// such as a count of hidden players.
pub fn update_ignores_hidden_player(directory: Directory, player: Player) -> ProofOnly<Bool> {
  require player.presence.privacy is :invisible
  claim result

  var hidden = copy directory, gone = copy directory
  hidden.update(player.name, player)
  gone.update(player.name, none)
  proof_only(identical(hidden, gone))
}

// To a watcher, a player who has blocked them is just like one who isn't listed.
pub proof fn answer_ignores_hidden_player(
  a: Directory,
  b: Directory,
  player: Name,
  watcher: Player,
  friend: Name,
) {
  require every other: Name {
    other == player or identical(a.listed(other), b.listed(other))
  }

  require player != watcher.name
  require if a.listed(player) is some(blocker) { blocker.contacts.has_blocked(watcher.name) }
  require if b.listed(player) is some(blocker) { blocker.contacts.has_blocked(watcher.name) }
  claim a.true_answer(watcher, friend) == b.true_answer(watcher, friend)

  if friend != player and a.listed(friend) is some(host) {
    if watcher.presence.party.has(player) or host.presence.party.has(player) {
      hidden_player_spoils_the_join(a, player, watcher, host)
      hidden_player_spoils_the_join(b, player, watcher, host)
    } else {
      prove identical(a.members(watcher), b.members(watcher))
      prove identical(a.members(host), b.members(host))
    }
  }
}

proof fn hidden_player_spoils_the_join(
  listing: Directory,
  player: Name,
  watcher: Player,
  host: Player,
) {
  require player != watcher.name and player != host.name
  require watcher.presence.party.has(player) or host.presence.party.has(player)
  require if listing.listed(player) is some(blocker) { blocker.contacts.has_blocked(watcher.name) }
  claim if listing.is_party_confirmed(watcher) and listing.is_party_confirmed(host) {
    joining.verdict(listing.members(watcher), listing.members(host)) is :unavailable
  }

  if listing.is_party_confirmed(watcher)
      and listing.is_party_confirmed(host)
      and listing.listed(player) is some(blocker) {
    everyone = listing.members(host) + listing.members(watcher)
    prove any member in everyone { identical(member, watcher) }
    prove any member in everyone { identical(member, blocker) }
  }
}
