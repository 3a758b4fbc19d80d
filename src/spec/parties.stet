// The rules for `join`, `leave` and `remove`, as the claims word them.
part of hub

// ## What a request does

spec fn Hub.refusal(self, name: Name, change: PartyChange) -> PartyRefusal? {
  asker = @published(name) else return :unpublished
  if asker.presence.privacy is :invisible { return :invisible }
  match change {
    :join(other) | :remove(other) if other == name => :yourself
    :join(friend) => match @true_answer(name, friend) {
      some(:joinable) => none
      some(answer) => :not_joinable(answer)
      none => :not_joinable(:offline)
    }
    :leave => none
    :remove(companion) => if asker.presence.party.has(companion) { none } else { :not_in_party }
  }
}

spec fn Hub.has_carried_out(self, was: Hub, name: Name, change: PartyChange) -> Bool {
  asker = was.published(name) else return false
  match change {
    :join(friend) => @has_joined(was, asker, friend)
    :leave => @has_taken_out(was, asker, name)
    :remove(companion) => @has_taken_out(was, asker, companion)
  }
}

// The player has that party, and that mode if there is one, and is due to be told. Nothing else
// about them has changed.
spec fn Hub.has_moved(self, was: Hub, name: Name, party: [Name], mode: Mode?) -> Bool {
  was.sessions.get(name) is some(before)
    and before.presence is some(earlier)
    and @sessions.get(name) is some(now)
    and now.presence is some(presence)
    and presence.party == party
    and identical(presence.value, Presence {
      ..earlier.value,
      party: presence.party,
      mode: mode else earlier.mode,
    })
    and identical(now, Session { ..before, presence, is_party_due: true })
}

spec fn Hub.has_joined(self, was: Hub, asker: Player, friend: Name) -> Bool {
  host = was.published(friend) else return false
  everyone = asker.presence.party + host.presence.party
  if everyone.size > max_party_size { return false }
  combined = everyone.sorted()
  every name: Name {
    if asker.presence.party.has(name) {
      @has_moved(was, name, combined, host.presence.mode)
    } else if host.presence.party.has(name) {
      @has_moved(was, name, combined, none)
    } else {
      @has_kept(was, name)
    }
  }
}

spec fn Hub.has_taken_out(self, was: Hub, asker: Player, leaver: Name) -> Bool {
  party = asker.presence.party
  rest = party.filter(name => name != leaver)
  every name: Name {
    is_member = party.has(name) and was.lists(name, party)
    if rest.size == 0 or not is_member or was.is_skipped(asker, name) {
      @has_kept(was, name)
    } else if name == leaver {
      @has_moved(was, name, [leaver], none)
    } else {
      @has_moved(was, name, rest, none)
    }
  }
}

spec fn Hub.is_skipped(self, asker: Player, companion: Name) -> Bool {
  @published(companion) is some(other)
    and players.have_a_block(asker, other)
    and every member in asker.presence.party { not @could_have_asked(member, asker, companion) }
}

spec fn Hub.could_have_asked(self, member: Name, asker: Player, companion: Name) -> Bool {
  third = @published(member) else return false
  other = @published(companion) else return false
  member != asker.name
    and member != companion
    and third.presence.privacy is not :invisible
    and third.presence.party == asker.presence.party
    and not players.have_a_block(third, asker)
    and not players.have_a_block(third, other)
}

// ## What has to be true afterward

// Everyone on this player's list gives that list too, has room for it in their own mode, can play
// with the others, and has blocked none of them.
spec fn Hub.is_in_sound_party(self, name: Name) -> Bool {
  player = @published(name) else return false
  party = player.presence.party
  all_fit = every one in party { @fits_in(one, party, player.presence.version) }
  all_fit and any map: Text { @all_own(party, map) }
}

spec fn Hub.fits_in(self, name: Name, party: [Name], version: Text) -> Bool {
  @published(name) is some(member)
    and member.presence.party == party
    and party.size <= member.presence.mode.places
    and member.presence.version == version
    and every other in party { member.contacts.relations.get(other) != some(:blocked) }
}

spec fn Hub.all_own(self, party: [Name], map: Text) -> Bool {
  every one in party {
    @published(one) is some(member) and member.presence.maps.has(map)
  }
}

spec fn PartyChange.leaver(self, asker: Name) -> Name? {
  match self {
    :join(_) => none
    :leave => asker
    :remove(companion) => companion
  }
}

// Take any visible companion who has no block with the asker, either way. They, and each member
// who has no block with them, now list just their own side of the split. No other block shows.
spec fn Hub.strands_nobody(self, was: Hub, asker: Name, leaver: Name) -> Bool {
  sender = was.published(asker) else return false
  party = sender.presence.party
  rest = party.filter(name => name != leaver)
  every bystander in party {
    is_on_good_terms = not was.hides(bystander, asker) and not was.hides(asker, bystander)
    if bystander != asker and was.lists(bystander, party) and is_on_good_terms {
      every member in party {
        if was.lists(member, party) and not was.is_pair_blocked_or_absent((bystander, member)) {
          if member == leaver { @lists(member, [leaver]) } else { @lists(member, rest) }
        }
      }
    }
  }
}
