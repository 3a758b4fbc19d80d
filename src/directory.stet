// The players whom others can see, and what each watcher is told about them.
//
// An invisible player isn't listed here at all. An answer is worked out from this and from its own
// watcher, so it has no way to tell an invisible player from an offline one.
part spec/directory
part proofs/in_step/directory, proofs/hidden_player/directory, proofs/block_direction/directory

import shared_state { Table, Visitor }
import ./joining { Answer }
import ./names { Name }
import ./players { Player }

pub type Directory { visible: Table<Name, Player> = Table() }
  claim every name: Name {
    if @visible.get(name) is some(player) {
      player.name == name and player.presence.privacy is not :invisible
    }
  }

pub fn Directory.new() -> Directory { Directory {} }

pub fn Directory.visit_tables(edit self, edit visitor: Visitor) { @visible.visit(edit visitor) }

// Records the latest about a player, which is none if they're offline.
pub fn Directory.update(edit self, name: Name, latest: Player?) {
  require if latest is some(player) { player.name == name }
  claim identical(@listed(name), if latest?.presence.privacy == :invisible { none } else { latest })
  claim every other: Name {
    other == name or identical(@listed(other), (old self).listed(other))
  }

  if latest is some(player) and player.is_visible() {
    @visible.put(name, player)
  } else {
    @visible.remove(name)
  }
}

// Returns the whole of a player's party, or none unless all the others are visible and list the
// same party. Without a member's word, nothing can be promised about their maps or their blocks,
// and a watcher could name a stranger as a companion to find out about them.
fn Directory.party_of(self, player: Player) -> List<Player>? {
  claim (result is not none) == @is_party_confirmed(player)
  claim if result is some(members) {
    members.size == player.presence.party.size and every i in 0..members.size {
      identical(some(members[i]), @seen_by(player, player.presence.party[i]))
    }
  }

  var members = List<Player>()
  for name in player.presence.party {
    member = if name == player.name { player } else { try @visible.get(name) }
    if member.presence.party != player.presence.party { return none }
    members.push(member)
  }

  members
}

// Whether the watcher's whole party could join the party of the player called `name`.
pub fn Directory.answer(self, watcher: Player, name: Name) -> Answer {
  // **Friends only.** A player shows as online exactly to those whom they've made their friends.
  claim (result is not :offline)
    == (@visible.get(name) is some(seen)
      and seen.contacts.relations.get(watcher.name) == some(:friend))

  // **No bad invitations.** Nobody is left without a place or unable to play, and nobody is brought
  // together with someone whom they've blocked. That goes for every name on either party's list.
  claim if result is :joinable {
    @visible.get(name) is some(host) and every one in host.presence.party + watcher.presence.party {
      @seen_by(watcher, one) is some(member)
        and member.presence.version == watcher.presence.version
        and every other in host.presence.party + watcher.presence.party {
          member.contacts.relations.get(other) != some(:blocked)
        }
    }
  }

  claim if result is :joinable {
    @visible.get(name) is some(host) and every one in host.presence.party {
      @visible.get(one) is some(member)
        and host.presence.party.size + watcher.presence.party.size <= member.presence.mode.places
    }
  }

  claim if result is :joinable {
    @visible.get(name) is some(host) and any map: Text {
      every one in host.presence.party + watcher.presence.party {
        @seen_by(watcher, one) is some(member) and member.presence.maps.has(map)
      }
    }
  }

  // **The whole rule.**
  claim result == @true_answer(watcher, name)

  friend = @visible.get(name) else return :offline
  if not friend.contacts.has_friend(watcher.name) { return :offline }
  if friend.presence.party == watcher.presence.party { return :together }

  newcomers = @party_of(watcher) else return :unavailable
  hosts = @party_of(friend) else return :unavailable
  prove identical(newcomers, @members(watcher)) and identical(hosts, @members(friend))
  joining.admission(newcomers, hosts)
}

// Why a companion is missing. The client is told the case's name.
pub type Absence =
  | offline    // or has to seem so to the viewer
  | elsewhere  // lists another party

// The viewer's companions who aren't there with them, in the order of the viewer's list.
pub fn Directory.missing(self, viewer: Player) -> List<(Name, Absence)> {
  viewer.presence.party.filter_map(name => (name, try @absence(viewer, name)))
}

fn Directory.absence(self, viewer: Player, name: Name) -> Absence? {
  if name == viewer.name { return none }
  companion = @visible.get(name) else return :offline
  if companion.contacts.has_blocked(viewer.name) { return :offline }
  if companion.presence.party == viewer.presence.party { return none }

  // Anyone can put any name on their list, so that mustn't let them watch a stranger.
  if companion.contacts.has_friend(viewer.name) { :elsewhere } else { :offline }
}
