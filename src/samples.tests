// Players for tests. Each starts out able to join any other, and a test changes what it's about.
import ./contacts { Contacts, Relation }
import ./names { Name }
import ./players { Mode, Places, Player, Presence, Privacy }

pub fn player(
  name: Name,
  party: List<Name> = [],
  places: Places = 4,
  version: Text = "1",
  maps: List<Text> = ["dust"],
  privacy: Privacy = :open,
  friends: List<Name> = [],
  blocks: List<Name> = [],
) -> Player {
  var relations = Map<Name, Relation>()
  for friend in friends { relations[friend] = :friend }
  for blocked in blocks { relations[blocked] = :blocked }

  members: List<Name> = if party.is_empty() { [name] } else { party }
  mode = Mode { name: "sample", places }
  Player {
    name,
    presence: Frozen.of(Presence { party: members, mode, version, maps: Set.of(maps), privacy }),
    contacts: Frozen.of(Contacts { relations }),
  }
}
