// A block's *direction* is which of its two players made it. This proves that it doesn't show in
// anyone else's answers or missing companions, or in any party request's reply or party lines.
part of hub

// The pair have a block in both hubs, which may differ in who made it and in nothing else. Unless
// both of them have published, it doesn't matter what they've said about each other.
pub spec fn Hub.differs_only_in_block_direction(self, other: Hub, pair: (Name, Name)) -> Bool {
  @is_pair_blocked_or_absent(pair) and other.is_pair_blocked_or_absent(pair) and every name: Name {
    players.differ_only_between(@published(name), other.published(name), pair)
  }
}

// ## Answers

// Between the two themselves, one has no answer where the other has `offline`.
pub proof fn answers_ignore_block_direction(a: Hub, b: Hub, pair: (Name, Name), watcher: Name) {
  require a.differs_only_in_block_direction(b, pair)
  claim every friend: Name {
    one = a.true_answer(watcher, friend)
    other = b.true_answer(watcher, friend)
    if (watcher, friend) == pair or (friend, watcher) == pair {
      (one else :offline) is :offline and (other else :offline) is :offline
    } else {
      one == other
    }
  } by {
    prove players.differ_only_between(a.published(watcher), b.published(watcher), pair)
    if a.published(watcher) is some(one) and b.published(watcher) is some(other) {
      if (watcher, friend) == pair or (friend, watcher) == pair {
        unfold a.directory.true_answer(one, friend)
        unfold b.directory.true_answer(other, friend)
      } else {
        prove every name: Name {
          players.differ_only_between(a.directory.listed(name), b.directory.listed(name), pair)
        } by {
          prove players.differ_only_between(a.published(name), b.published(name), pair)
        }

        directory.answer_ignores_block_direction(
          a.directory,
          b.directory,
          pair,
          (one, other),
          friend,
        )
      }
    }
  }
}

// ## Missing companions

// **Who blocked whom.** The same companions are missing for anyone else, whoever made a block.
pub proof fn missing_ignores_block_direction(a: Hub, b: Hub, pair: (Name, Name), asker: Player) {
  require a.differs_only_in_block_direction(b, pair)
    and asker.name != pair.0
    and asker.name != pair.1
  claim a.true_missing(asker) == b.true_missing(asker)

  prove every name: Name { a.true_absence(asker, name) == b.true_absence(asker, name) } by {
    prove players.differ_only_between(a.published(name), b.published(name), pair)
  }
}

// ## Party requests

// **Who blocked whom.** Take two hubs that differ only in which of two players made a block. Any
// request, even by one of those two, gets the same reply from both.
pub proof fn replies_ignore_block_direction(
  a: Hub,
  b: Hub,
  pair: (Name, Name),
  asker: Name,
  change: PartyChange,
) {
  require a.differs_only_in_block_direction(b, pair)
  claim a.refusal(asker, change) == b.refusal(asker, change)

  answers_ignore_block_direction(a, b, pair, asker)
}

// If it's carried out, everyone is due the same party line from both. The hubs still differ only in
// who made the block, so nothing that follows can show it either.
pub proof fn moves_ignore_block_direction(
  before: (Hub, Hub),
  after: (Hub, Hub),
  pair: (Name, Name),
  asker: Name,
  change: PartyChange,
) {
  require before.0.differs_only_in_block_direction(before.1, pair)
  require before.0.refusal(asker, change) is none
  require after.0.has_carried_out(before.0, asker, change)
  require after.1.has_carried_out(before.1, asker, change)
  claim after.0.differs_only_in_block_direction(after.1, pair)
  claim every name: Name {
    if before.0.is_party_due(name) == before.1.is_party_due(name) {
      after.0.is_party_due(name) == after.1.is_party_due(name)
    }
  }

  prove players.differ_only_between(before.0.published(asker), before.1.published(asker), pair)
  prove every name: Name { is_moved_alike(before, after, name) } by {
    if before.0.published(asker) is some(one) and before.1.published(asker) is some(other) {
      match change {
        :join(friend) =>
          join_ignores_block_direction(before, after, pair, (one, other), friend, name)
        :leave => split_ignores_block_direction(before, after, pair, (one, other), asker, name)
        :remove(leaver) =>
          split_ignores_block_direction(before, after, pair, (one, other), leaver, name)
      }
    }
  }
}

// In both hubs the player is left alone, or in both they're moved to the same party and mode.
spec fn is_moved_alike(before: (Hub, Hub), after: (Hub, Hub), name: Name) -> Bool {
  if after.0.has_kept(before.0, name) and after.1.has_kept(before.1, name) { return true }
  one = after.0.published(name) else return false
  other = after.1.published(name) else return false
  identical(one.presence, other.presence)
    and identical(some(one.contacts), before.0.published(name)?.contacts)
    and identical(some(other.contacts), before.1.published(name)?.contacts)
    and after.0.is_party_due(name)
    and after.1.is_party_due(name)
}

proof fn join_ignores_block_direction(
  before: (Hub, Hub),
  after: (Hub, Hub),
  pair: (Name, Name),
  askers: (Player, Player),
  friend: Name,
  name: Name,
) {
  require before.0.differs_only_in_block_direction(before.1, pair)
  require players.differ_only_between(askers.0, askers.1, pair)
  require identical(before.0.published(askers.0.name), some(askers.0))
  require before.0.directory.true_answer(askers.0, friend) is :joinable
  require after.0.has_joined(before.0, askers.0, friend)
  require after.1.has_joined(before.1, askers.1, friend)
  claim is_moved_alike(before, after, name)

  prove players.differ_only_between(before.0.published(name), before.1.published(name), pair)
  prove players.differ_only_between(before.0.published(friend), before.1.published(friend), pair)

  unfold before.0.directory.true_answer(askers.0, friend)
  if before.0.published(friend) is some(host) {
    if askers.0.presence.party.has(name) or host.presence.party.has(name) {
      prove before.0.published(name) is not none
    }
  }
}

proof fn split_ignores_block_direction(
  before: (Hub, Hub),
  after: (Hub, Hub),
  pair: (Name, Name),
  askers: (Player, Player),
  leaver: Name,
  name: Name,
) {
  require before.0.differs_only_in_block_direction(before.1, pair)
  require identical(before.0.published(askers.0.name), some(askers.0))
  require identical(before.1.published(askers.0.name), some(askers.1))
  require after.0.has_taken_out(before.0, askers.0, leaver)
  require after.1.has_taken_out(before.1, askers.1, leaver)
  claim is_moved_alike(before, after, name)

  prove players.differ_only_between(askers.0, askers.1, pair)
  prove players.differ_only_between(before.0.published(name), before.1.published(name), pair)

  if askers.0.presence.party.has(name) and before.0.lists(name, askers.0.presence.party) {
    prove every member in askers.0.presence.party {
      before.0.could_have_asked(member, askers.0, name)
        == before.1.could_have_asked(member, askers.1, name)
    } by {
      prove players.differ_only_between(
        before.0.published(member),
        before.1.published(member),
        pair,
      )
    }

    prove before.0.is_skipped(askers.0, name) == before.1.is_skipped(askers.1, name)
  }
}
