// What it means for a player to be the same in two situations, apart from who made a block.
part of players

// These are one player in two situations, or none in both. All that may differ is what either of
// the pair has said about the other.
pub spec fn differ_only_between(a: Player?, b: Player?, pair: (Name, Name)) -> Bool {
  one = a else return b is none
  other = b else return false
  one.name == other.name and identical(one.presence, other.presence) and every name: Name {
    (one.name, name) == pair
      or (name, one.name) == pair
      or one.contacts.relations.get(name) == other.contacts.relations.get(name)
  }
}
