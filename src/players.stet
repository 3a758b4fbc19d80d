// What the broker knows about a player who is online.
part proofs/block_direction/players

import ./contacts { Contacts }
import ./names { Name }

pub const max_party_size = 16

// Who may join a party that this player is in.
pub type Privacy =
  | open       // their friends, with any companions
  | friends    // only parties made up of their friends
  | closed     // nobody
  | invisible  // nobody, and they seem to be offline

pub type Places = Int where 1 <= it <= max_party_size

// One of the game's modes, with the size of the largest party that it allows.
pub data Mode { name: Text, places: Places }

// What a client publishes.
pub data Presence {
  party: List<Name>,  // This includes the player. It's sorted, so that members' lists can be equal.
  mode: Mode,
  version: Text,
  maps: Set<Text>,
  privacy: Privacy,
}

// A `publish` request. With `party=*` it keeps the player's party, and its own list, which is just
// the player, counts only if they have none yet.
pub data Publication { presence: Frozen<Presence>, keeps_party: Bool = false }

pub data Player { name: Name, presence: Frozen<Presence>, contacts: Frozen<Contacts> }
  where presence.party.has(name)

pub fn Player.is_visible(self) -> Bool { @presence.privacy is not :invisible }

pub fn Player.has_block_with(self, other: Player) -> Bool {
  @contacts.has_blocked(other.name) or other.contacts.has_blocked(@name)
}

// The same, as the claims word it.
pub spec fn have_a_block(one: Player, other: Player) -> Bool {
  one.contacts.relations.get(other.name) == some(:blocked)
    or other.contacts.relations.get(one.name) == some(:blocked)
}
