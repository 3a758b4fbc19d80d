// Why a join makes a sound party, why nobody can join while a companion is missing, and why a split
// doesn't show a blocked companion that their blocker is there.
part of hub

// ## Joins

proof fn joinable_parties_are_whole(live: Hub, asker: Player, host: Player) {
  require identical(live.published(asker.name), some(asker))
  require identical(live.published(host.name), some(host))
  require live.directory.true_answer(asker, host.name) is :joinable
  claim asker.presence.party != host.presence.party
  claim every name in asker.presence.party { live.lists(name, asker.presence.party) }
  claim every name in host.presence.party { live.lists(name, host.presence.party) }
}

proof fn joining_makes_a_sound_party(before: Hub, after: Hub, asker: Player, friend: Name) {
  require identical(before.published(asker.name), some(asker)) and asker.is_visible()
  require before.directory.answer(asker, friend) is :joinable
  require after.has_joined(before, asker, friend)
  claim after.is_in_sound_party(asker.name)

  if before.published(friend) is some(host) and after.published(asker.name) is some(joined) {
    everyone = host.presence.party + asker.presence.party
    combined = joined.presence.party
    prove combined == (asker.presence.party + host.presence.party).sorted()
    prove every one: Name { combined.has(one) == everyone.has(one) }
    prove combined.size <= host.presence.mode.places
    prove every one in combined {
      before.published(one) is some(was)
        and after.published(one) is some(now)
        and now.presence.party == combined
        and combined.size <= now.presence.mode.places
        and now.presence.version == asker.presence.version
        and identical(now.presence.maps, was.presence.maps)
        and identical(now.contacts, was.contacts)
    }

    prove every one in combined { after.fits_in(one, combined, asker.presence.version) }
    prove any map: Text { before.all_own(everyone, map) }
    prove every map: Text {
      if before.all_own(everyone, map) { after.all_own(combined, map) }
    }

    prove any map: Text { after.all_own(combined, map) }
  }
}

proof fn absences_spoil_every_join(live: Hub, asker: Player) {
  claim every friend: Name {
    if live.directory.true_answer(asker, friend) is :joinable {
      every name in asker.presence.party { live.true_absence(asker, name) is none }
    }
  }
}

// ## Splits

// **A block by the asker.** Say that a split moves a companion whom the asker has blocked. Then,
// had the asker been offline, some other member could have made a request that moved them in just
// the same way.
pub proof fn another_could_have_asked(
  before: Hub,
  after: Hub,
  without_asker: Hub,
  asker: Player,
  leaver: Name,
  blocked: Name,
) {
  require identical(before.published(asker.name), some(asker)) and asker.presence.party.has(leaver)
  require asker.contacts.has_blocked(blocked) and blocked != asker.name
  require after.has_taken_out(before, asker, leaver) and not after.has_kept(before, blocked)
  require without_asker.has_same_sessions(before, but: asker.name)
  require without_asker.sessions.get(asker.name) is none
  claim after.published(blocked) is some(moved) and any member in asker.presence.party {
    member != blocked and without_asker.could_move(member, leaver, blocked, moved.presence.party)
  }

  party = asker.presence.party
  prove not before.is_skipped(asker, blocked) and before.lists(blocked, party)
  if after.published(blocked) is some(moved) {
    prove every member in party {
      if before.could_have_asked(member, asker, blocked) {
        without_asker.could_move(member, leaver, blocked, moved.presence.party)
      }
    } by {
      if before.could_have_asked(member, asker, blocked) {
        prove without_asker.published(member) is some(other) and other.presence.party == party
        prove without_asker.lists(blocked, party)
      }
    }
  }
}

// This member's request to take the leaver out would be accepted, and would give the companion
// that list and a party line.
spec fn Hub.could_move(self, member: Name, leaver: Name, companion: Name, to: [Name]) -> Bool {
  change: PartyChange = if member == leaver { :leave } else { :remove(leaver) }
  @refusal(member, change) is none and every outcome: Hub {
    if outcome.has_carried_out(self, member, change) {
      outcome.has_moved(self, companion, to, none)
    }
  }
}
