// Decides whether one party could join another, and which reason may be shown if it can't.
part spec/joining, proofs/block_direction/joining

import ./names { Name }
import ./players { Player }

// What a watcher is told about a friend. It has no room for a name, or for a block.
pub type Answer =
  | offline      // or invisible, or hasn't made the watcher a friend
  | together     // already in the watcher's party
  | unavailable  // because of privacy, a block or a missing member, and it doesn't say which
  | full
  | version
  | maps
  | joinable

fn has_block(members: [Player]) -> Bool {
  claim result == not is_free_of_blocks(members)

  members.any(member => members.any(other => member.contacts.has_blocked(other.name)))
}

fn welcomes(host: Player, newcomers: [Player]) -> Bool {
  match host.presence.privacy {
    :open => true
    :friends => newcomers.all(newcomer => host.contacts.has_friend(newcomer.name))
    :closed | :invisible => false
  }
}

fn share_a_version(members: [Player]) -> Bool {
  require members.size > 0
  claim result == has_one_version(members)

  members.all(member => member.presence.version == members[0].presence.version)
}

fn share_a_map(members: [Player]) -> Bool {
  require members.size > 0
  claim result == has_common_map(members)

  members[0].presence.maps.any(map => members.all(member => member.presence.maps.has(map)))
}

// Returns `:joinable` if all the newcomers could join the hosts, and otherwise the reason to show.
pub fn admission(newcomers: [Player], hosts: [Player]) -> Answer {
  require hosts.size > 0

  spec everyone = hosts + newcomers
  spec is_allowed = is_free_of_blocks(everyone) and privacy_allows(newcomers, hosts)
  spec fits = has_room(newcomers, hosts)

  // **Joinable.** A party is joinable exactly when nothing stands in the way.
  claim (result is :joinable)
    == (is_allowed and fits and has_one_version(everyone) and has_common_map(everyone))

  // **Blocks.** Any block, by anyone on anyone, gives the same answer as a closed party.
  claim (result is :unavailable) == not is_allowed

  // **Reasons.** Each of the others is true, and is the first that applies.
  claim (result is :full) == (is_allowed and not fits)
  claim (result is :version) == (is_allowed and fits and not has_one_version(everyone))
  claim (result is :maps)
    == (is_allowed and fits and has_one_version(everyone) and not has_common_map(everyone))

  claim result == verdict(newcomers, hosts)

  members = hosts + newcomers

  // Blocks and privacy have to be tested together. If another reason came between them, a watcher
  // could tell them apart by bringing that reason about, as by publishing an old version.
  if has_block(members) or not hosts.all(host => welcomes(host, newcomers)) { return :unavailable }
  if hosts.any(host => members.size > host.presence.mode.places) { return :full }
  if not share_a_version(members) { return :version }
  if not share_a_map(members) { return :maps }
  :joinable
}
