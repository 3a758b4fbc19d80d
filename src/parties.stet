// The requests that change several players' parties at once. Each is one change to the hub, so
// nobody sees it half done, and nothing comes between finding a place and taking it.
part of hub

pub type PartyChange = join(Name) | leave | remove(Name)

pub type PartyRefusal = unpublished | invisible | yourself | not_joinable(Answer) | not_in_party

// What the client is told.
pub fn PartyRefusal.word(self) -> Str {
  match self {
    :unpublished => "unpublished"
    :invisible => "invisible"
    :yourself => "yourself"
    :not_joinable(answer) => answer.name
    :not_in_party => "not_in_party"
  }
}

pub fn Hub.change_party(edit self, edit tx: Tx, login: Login, change: PartyChange) {
  if not @is_current(login) { fail Replaced {} }
  asker = @player(login.name) else fail PartyRefusal.unpublished
  if not asker.is_visible() { fail PartyRefusal.invisible }
  match change {
    :join(name) | :remove(name) if name == asker.name => fail PartyRefusal.yourself
    :join(friend) => @join(edit tx, asker, friend)
    :leave => @take_out(edit tx, asker, asker.name)
    :remove(companion) => @take_out(edit tx, asker, companion)
  }
}

fn Hub.join(edit self, edit tx: Tx, asker: Player, friend: Name) {
  answer = @answer(asker, friend) else :offline
  if answer is not :joinable { fail PartyRefusal.not_joinable(answer) }

  host = @player(friend) else panic("a friend who is joinable has published")
  ours = asker.presence.party
  theirs = host.presence.party
  combined = (ours + theirs).sorted()
  @move(edit tx, ours, from: ours, to: combined, mode: host.presence.mode)
  @move(edit tx, theirs, from: theirs, to: combined)
}

fn Hub.take_out(edit self, edit tx: Tx, asker: Player, leaver: Name) {
  party = asker.presence.party
  if not party.has(leaver) { fail PartyRefusal.not_in_party }
  rest = party.filter(name => name != leaver)
  if rest.is_empty() { return }

  // The asker has to go on seeming offline to anyone whom they've blocked.
  affected = party.filter(name => not asker.contacts.has_blocked(name))
  @move(edit tx, affected.filter(name => name != leaver), from: party, to: rest)
  @move(edit tx, affected.filter(name => name == leaver), from: party, to: [leaver])
}

// Moves those of the members who list the party `from`, and gives them the mode if there is one.
// The answers are marked once for them all, since a full party has up to 16,000 watchers.
fn Hub.move(
  edit self,
  edit tx: Tx,
  members: [Name],
  from: List<Name>,
  to: List<Name>,
  mode: Mode? = none,
) {
  @mark_party(edit tx, from)
  @mark_party(edit tx, to)
  for name in members { @move_player(edit tx, name, from, to, mode) }
}

fn Hub.move_player(
  edit self,
  edit tx: Tx,
  name: Name,
  from: List<Name>,
  to: List<Name>,
  mode: Mode?,
) {
  session = @sessions.get(name) else return
  was = session.presence else return
  if was.party != from { return }

  presence = Frozen.of(Presence { ..was.value, party: to, mode: mode else was.mode })
  moved = Session { ..session, presence, is_party_due: true }
  @sessions.put(name, moved)
  @directory.update(name, moved.player(name))
  tx.wake_all(news_for(name))
}
