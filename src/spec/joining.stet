// The rule for whether one party may join another, as the claims word it.
part of joining

spec fn is_free_of_blocks(members: [Player]) -> Bool {
  every blocker in members {
    every other in members { blocker.contacts.relations.get(other.name) != some(:blocked) }
  }
}

spec fn privacy_allows(newcomers: [Player], hosts: [Player]) -> Bool {
  every host in hosts {
    host.presence.privacy is :open
      or (host.presence.privacy is :friends and every newcomer in newcomers {
        host.contacts.relations.get(newcomer.name) == some(:friend)
      })
  }
}

spec fn has_room(newcomers: [Player], hosts: [Player]) -> Bool {
  every host in hosts { hosts.size + newcomers.size <= host.presence.mode.places }
}

spec fn has_one_version(members: [Player]) -> Bool {
  every one in members {
    every other in members { one.presence.version == other.presence.version }
  }
}

spec fn has_common_map(members: [Player]) -> Bool {
  any map: Text {
    every member in members { member.presence.maps.has(map) }
  }
}

// The whole rule as one value, so that claims can compare the answers in two situations.
pub spec fn verdict(newcomers: [Player], hosts: [Player]) -> Answer {
  everyone = hosts + newcomers
  if not is_free_of_blocks(everyone) or not privacy_allows(newcomers, hosts) { return :unavailable }
  if not has_room(newcomers, hosts) { return :full }
  if not has_one_version(everyone) { return :version }
  if has_common_map(everyone) { :joinable } else { :maps }
}
