// The players whom others can see, and what each watcher is told about them.
//
// An invisible player isn't listed here at all. An answer is worked out from this and from its own
// watcher, so it has no way to tell an invisible player from an offline one.
import shared_state { Table, Visitor }
import ./joining { Answer }
import ./names { Name }
import ./players { Player }

pub type Directory { visible: Table<Name, Player> = Table() }

pub fn Directory.new() -> Directory { Directory {} }

pub fn Directory.visit_tables(edit self, edit visitor: Visitor) { @visible.visit(edit visitor) }

// Records the latest about a player, which is none if they're offline.
pub fn Directory.update(edit self, name: Name, latest: Player?) {
  if latest is some(player) and player.is_visible() {
    @visible.put(name, player)
  } else {
    @visible.remove(name)
  }
}

// Returns the whole of a player's party, or none unless all the others are visible and list the
// same party. Without a member's word, nothing can be promised about their maps or their blocks,
// and a watcher could name a stranger as a companion to find out about them.
fn Directory.party_of(self, player: Player) -> List<Player>? {
  var members: List<Player> = [player]
  for name in player.presence.party {
    if name == player.name { continue }
    member = try @visible.get(name)
    if member.presence.party != player.presence.party { return none }
    members.push(member)
  }

  members
}

// Whether the watcher's whole party could join the party of the player called `name`.
pub fn Directory.answer(self, watcher: Player, name: Name) -> Answer {
  friend = @visible.get(name) else return :offline
  if not friend.contacts.has_friend(watcher.name) { return :offline }
  if friend.presence.party == watcher.presence.party { return :together }

  newcomers = @party_of(watcher) else return :unavailable
  hosts = @party_of(friend) else return :unavailable
  joining.admission(newcomers, hosts)
}
