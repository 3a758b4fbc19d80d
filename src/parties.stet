// The requests that change several players' parties at once. Each is one change to the hub, so
// nobody sees it half done, and nothing comes between finding a place and taking it.
part of hub

pub type PartyChange = join(Name) | leave | remove(Name)

pub type PartyRefusal = unpublished | invisible | yourself | not_joinable(Answer) | not_in_party

// What the client is told.
pub fn PartyRefusal.word(self) -> Str {
  match self {
    :unpublished => "unpublished"
    :invisible => "invisible"
    :yourself => "yourself"
    :not_joinable(answer) => answer.name
    :not_in_party => "not_in_party"
  }
}

pub fn Hub.change_party(edit self, edit tx: Tx, login: Login, change: PartyChange) {
  claim if not (old self).is_current(login) {
    fails VoidLogin
  } else if (old self).refusal(login.name, change) is some(reason) {
    fails PartyRefusal(given) and given == reason
  } else {
    succeeds
  }

  // **All of us or none.**
  claim if fails {
    identical(self, old self)
  } else {
    @has_carried_out(old self, login.name, change)
  }

  // **No place is given twice.**
  claim if succeeds and change is :join(_) { @is_in_sound_party(login.name) }

  // **Nobody is stranded.**
  claim if succeeds and change.leaver(login.name) is some(leaver) {
    @strands_nobody(old self, login.name, leaver)
  }

  if not @is_current(login) { fail VoidLogin {} }
  asker = @player(login.name) else fail PartyRefusal.unpublished
  if not asker.is_visible() { fail PartyRefusal.invisible }
  match change {
    :join(name) | :remove(name) if name == asker.name => fail PartyRefusal.yourself
    :join(friend) => @join(edit tx, asker, friend)
    :leave => @take_out(edit tx, asker, asker.name)
    :remove(companion) => @take_out(edit tx, asker, companion)
  }
}

fn Hub.join(edit self, edit tx: Tx, asker: Player, friend: Name) {
  proved require identical(@published(asker.name), some(asker)) and asker.is_visible()
  claim match (old self).true_answer(asker.name, friend) else :offline {
    :joinable => succeeds
    other => fails PartyRefusal(given) and given == :not_joinable(other)
  }

  claim if fails { identical(self, old self) }
  claim if succeeds { @has_joined(old self, asker, friend) }
  claim if succeeds { @is_in_sound_party(asker.name) }

  answer = @answer(asker, friend) else :offline
  if answer is not :joinable { fail PartyRefusal.not_joinable(answer) }

  host = @player(friend) else panic("a friend who is joinable has published")
  proof joinable_parties_are_whole(self, asker, host)
  ours = asker.presence.party
  theirs = host.presence.party
  combined = (ours + theirs).sorted()
  @move(edit tx, ours, from: ours, to: combined, mode: host.presence.mode)
  @move(edit tx, theirs, from: theirs, to: combined)
  proof joining_makes_a_sound_party(old self, self, asker, friend)
}

fn Hub.take_out(edit self, edit tx: Tx, asker: Player, leaver: Name) {
  claim if succeeds { @has_taken_out(old self, asker, leaver) }

  party = asker.presence.party
  if not party.has(leaver) { fail PartyRefusal.not_in_party }
  rest = party.filter(name => name != leaver)
  if rest.is_empty() { return }

  affected = party.filter(name => not @must_skip(asker, name))
  @move(edit tx, affected.filter(name => name != leaver), from: party, to: rest)
  @move(edit tx, affected.filter(name => name == leaver), from: party, to: [leaver])
}

// A player has to go on seeming offline to a companion whom they've blocked. So that companion is
// left alone, unless another member could have asked for the change. Everyone can see who was left,
// so each block counts the same here whichever of its two players made it.
fn Hub.must_skip(self, asker: Player, name: Name) -> Bool {
  claim result == @is_skipped(asker, name)

  party = asker.presence.party
  companion = @player(name) else return false
  asker.has_block_with(companion) and not party.any(other => {
    other != asker.name
      and other != name
      and @player(other) is some(member)
      and member.is_visible()
      and member.presence.party == party
      and not member.has_block_with(asker)
      and not member.has_block_with(companion)
  })
}

// Moves those of the members who list the party `from`, and gives them the mode if there is one.
// The answers are marked once for them all, since a full party has up to 16,000 watchers.
fn Hub.move(
  edit self,
  edit tx: Tx,
  members: [Name],
  from: List<Name>,
  to: List<Name>,
  mode: Mode? = none,
) {
  proved require every member in members { from.has(member) }
  claim every name: Name {
    if members.has(name) and (old self).lists(name, from) {
      @has_moved(old self, name, to, mode)
    } else {
      @has_kept(old self, name)
    }
  }

  @mark_party(edit tx, from)
  @mark_party(edit tx, to)
  for done, member in members {
    invariant @has_marked_party(from) and @has_marked_party(to)
    invariant every watcher: Name { @marks_changes_since(old self, watcher) }
    invariant every name: Name {
      if members[..done].has(name) and (old self).lists(name, from) {
        @has_moved(old self, name, to, mode)
      } else {
        @has_kept(old self, name)
      }
    }

    @move_player(edit tx, member, from, to, mode)
  }
}

fn Hub.move_player(
  edit self,
  edit tx: Tx,
  name: Name,
  from: List<Name>,
  to: List<Name>,
  mode: Mode?,
) {
  proved require from.has(name)
  proved require @has_marked_party(from) and @has_marked_party(to)
  claim @has_marked_party(from) and @has_marked_party(to)
  claim @has_same_sessions(old self, but: name)
  claim if (old self).lists(name, from) {
    @has_moved(old self, name, to, mode)
  } else {
    @has_kept(old self, name)
  }

  session = @sessions.get(name) else return
  was = session.presence else return
  if was.party != from { return }

  presence = Frozen.of(Presence { ..was.value, party: to, mode: mode else was.mode })
  moved = Session { ..session, presence, is_party_due: true }
  @sessions.put(name, moved)
  @directory.update(name, moved.player(name))
  proof only_dependents_change(old self, self, name)
  tx.wake_all(news_for(name))
}
