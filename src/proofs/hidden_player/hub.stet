// A player is *hidden* from someone if they're offline, are invisible or have blocked them. This
// proves that no answer, reply or party line shows which of those it is.
part of hub

pub spec fn Hub.differs_only_in(self, other: Hub, player: Name) -> Bool {
  every name: Name {
    name == player or identical(@published(name), other.published(name))
  }
}

// ## Answers

pub proof fn answers_ignore_hidden_player(a: Hub, b: Hub, player: Name, watcher: Name) {
  require a.differs_only_in(b, player) and watcher != player
  require a.hides(player, watcher) and b.hides(player, watcher)
  claim every friend: Name {
    a.true_answer(watcher, friend) == b.true_answer(watcher, friend)
  } by {
    if a.published(watcher) is some(viewer) {
      directory.answer_ignores_hidden_player(a.directory, b.directory, player, viewer, friend)
    }
  }
}

// ## Missing companions

// Whether the player is hidden from the asker, or else is neither with them nor their friend.
spec fn Hub.is_out_of_sight(self, player: Name, asker: Player) -> Bool {
  other = @published(player) else return true
  @hides(player, asker.name)
    or (other.presence.party != asker.presence.party and not other.contacts.has_friend(asker.name))
}

// **Invisibility, blocks and strangers.** Take two hubs that differ only in one player, who is out
// of the asker's sight in each. The same companions are missing from both, for the same reasons.
pub proof fn missing_ignores_hidden_player(a: Hub, b: Hub, player: Name, asker: Player) {
  require a.differs_only_in(b, player)
  require a.is_out_of_sight(player, asker) and b.is_out_of_sight(player, asker)
  claim a.true_missing(asker) == b.true_missing(asker)

  prove every name: Name { a.true_absence(asker, name) == b.true_absence(asker, name) } by {
    prove name == player or identical(a.published(name), b.published(name))
  }
}

// ## Party requests

// **Invisibility, and a block on the asker.** Take two hubs that differ only in one player, who in
// each is offline, or invisible, or has blocked the asker. A request gets the same reply from both.
pub proof fn replies_ignore_hidden_player(
  a: Hub,
  b: Hub,
  player: Name,
  asker: Name,
  change: PartyChange,
) {
  require a.differs_only_in(b, player) and asker != player
  require a.hides(player, asker) and b.hides(player, asker)
  claim a.refusal(asker, change) == b.refusal(asker, change)

  answers_ignore_hidden_player(a, b, player, asker)
}

// If it's carried out, everyone else is due the same party line from both. The hubs still differ
// only in that player, who is as hidden as before, so the notices that follow are alike too.
pub proof fn moves_ignore_hidden_player(
  before: (Hub, Hub),
  after: (Hub, Hub),
  player: Name,
  asker: Name,
  change: PartyChange,
) {
  require before.0.differs_only_in(before.1, player) and asker != player
  require before.0.hides(player, asker) and before.1.hides(player, asker)
  require before.0.refusal(asker, change) is none
  require after.0.has_carried_out(before.0, asker, change)
  require after.1.has_carried_out(before.1, asker, change)
  claim after.0.differs_only_in(after.1, player)
  claim every name: Name {
    if name != player and before.0.is_party_due(name) == before.1.is_party_due(name) {
      after.0.is_party_due(name) == after.1.is_party_due(name)
    }
  }

  claim every watcher: Name {
    after.0.hides(player, watcher) == before.0.hides(player, watcher)
      and after.1.hides(player, watcher) == before.1.hides(player, watcher)
  }

  prove change != :join(player)
  prove identical(before.0.published(asker), before.1.published(asker))
  prove every name: Name {
    if name != player { identical(after.0.published(name), after.1.published(name)) }
  } by {
    if before.0.published(asker) is some(sender) {
      match change {
        :join(friend) => join_ignores_hidden_player(before, after, sender, friend, name)
        :leave => split_ignores_hidden_player(before, after, player, sender, asker, name)
        :remove(companion) =>
          split_ignores_hidden_player(before, after, player, sender, companion, name)
      }
    }
  }
}

proof fn join_ignores_hidden_player(
  before: (Hub, Hub),
  after: (Hub, Hub),
  asker: Player,
  friend: Name,
  name: Name,
) {
  require identical(before.0.published(name), before.1.published(name))
  require identical(before.0.published(friend), before.1.published(friend))
  require identical(before.0.published(asker.name), some(asker))
  require before.0.directory.true_answer(asker, friend) is :joinable
  require after.0.has_joined(before.0, asker, friend)
    and after.1.has_joined(before.1, asker, friend)
  claim identical(after.0.published(name), after.1.published(name))

  unfold before.0.directory.true_answer(asker, friend)
  if before.0.published(friend) is some(host) {
    if asker.presence.party.has(name) or host.presence.party.has(name) {
      prove before.0.published(name) is not none
    }
  }
}

proof fn split_ignores_hidden_player(
  before: (Hub, Hub),
  after: (Hub, Hub),
  player: Name,
  asker: Player,
  leaver: Name,
  name: Name,
) {
  require before.0.differs_only_in(before.1, player) and name != player
  require before.0.hides(player, asker.name) and before.1.hides(player, asker.name)
  require after.0.has_taken_out(before.0, asker, leaver)
  require after.1.has_taken_out(before.1, asker, leaver)
  claim identical(after.0.published(name), after.1.published(name))

  prove identical(before.0.published(name), before.1.published(name))
  prove every member in asker.presence.party {
    before.0.could_have_asked(member, asker, name) == before.1.could_have_asked(member, asker, name)
  } by {
    prove member == player or identical(before.0.published(member), before.1.published(member))
  }

  prove before.0.is_skipped(asker, name) == before.1.is_skipped(asker, name)
}
