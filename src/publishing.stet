// Parses the fields of a `publish` line.
import ./modes { Modes }
import ./names { Name }
import ./players { Mode, Presence, Privacy, Publication, max_party_size }

const max_label_size = 64
const max_maps = 256

type Field = party | mode | version | maps | privacy

// Why a presence can't be accepted. The client is told the case's name.
pub type BadPresence = bad_fields | bad_party | bad_mode | bad_version | bad_maps | bad_privacy

// Each field is required, so that a client can't become visible by leaving one out.
pub fn parse(player: Name, words: [Str], modes: Modes) -> Publication {
  var values = Map<Field, Text>()
  for word in words {
    (key, value) = word.cut('=')
    field = Field.from_name(key) else fail BadPresence.bad_fields
    if values.has(field) { fail BadPresence.bad_fields }
    values[field] = value else fail BadPresence.bad_fields
  }

  if values.size < Field.all.size { fail BadPresence.bad_fields }
  if not is_label(values[:version]) { fail BadPresence.bad_version }
  keeps_party = values[:party] == "*"
  companions: Str = if keeps_party { "" } else { values[:party] }
  presence = Presence {
    party: parse_party(player, companions) else fail BadPresence.bad_party,
    mode: parse_mode(values[:mode], modes) else fail BadPresence.bad_mode,
    version: values[:version],
    maps: parse_maps(values[:maps]) else fail BadPresence.bad_maps,
    privacy: Privacy.from_name(values[:privacy]) else fail BadPresence.bad_privacy,
  }

  Publication { presence: Frozen.of(presence), keeps_party }
}

fn is_label(text: Str) -> Bool { 1 <= text.size <= max_label_size }

fn items_of(list: Str) -> List<Str> {
  if list.is_empty() { [] } else { list.split(',').list() }
}

// Players are in their own parties whether or not they list themselves.
fn parse_party(player: Name, list: Str) -> List<Name>? {
  var party: List<Name> = [player]
  for item in items_of(list) {
    party.push_unique(try Name.of(item))
    if party.size > max_party_size { return none }
  }

  party.sorted()
}

fn parse_mode(name: Str, modes: Modes) -> Mode? { Mode { name, places: try modes.get(name) } }

fn parse_maps(list: Str) -> Set<Text>? {
  var maps = Set<Text>()
  for item in items_of(list) {
    maps.add(item)
    if not is_label(item) or maps.size > max_maps { return none }
  }

  maps
}
