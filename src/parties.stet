// The requests that change several players' parties at once. Each is one change to the hub, so
// nobody sees it half done, and nothing comes between finding a place and taking it.
part of hub

pub type PartyChange = join(Name)

pub type PartyRefusal = unpublished | invisible | yourself | not_joinable(Answer)

// What the client is told.
pub fn PartyRefusal.word(self) -> Str {
  match self {
    :unpublished => "unpublished"
    :invisible => "invisible"
    :yourself => "yourself"
    :not_joinable(answer) => answer.name
  }
}

pub fn Hub.change_party(edit self, edit tx: Tx, login: Login, change: PartyChange) {
  if not @is_current(login) { fail Replaced {} }
  asker = @player(login.name) else fail PartyRefusal.unpublished
  if not asker.is_visible() { fail PartyRefusal.invisible }
  match change {
    :join(name) if name == asker.name => fail PartyRefusal.yourself
    :join(friend) => @join(edit tx, asker, friend)
  }
}

fn Hub.join(edit self, edit tx: Tx, asker: Player, friend: Name) {
  answer = @answer(asker, friend) else :offline
  if answer is not :joinable { fail PartyRefusal.not_joinable(answer) }

  host = @player(friend) else panic("a friend who is joinable has published")
  ours = asker.presence.party
  theirs = host.presence.party
  combined = (ours + theirs).sorted()
  @move(edit tx, ours, from: ours, to: combined, mode: host.presence.mode)
  @move(edit tx, theirs, from: theirs, to: combined)
}

// Moves those of the members who list the party `from`, and gives them the mode if there is one.
// The answers are marked once for them all, since a full party has up to 16,000 watchers.
fn Hub.move(
  edit self,
  edit tx: Tx,
  members: [Name],
  from: List<Name>,
  to: List<Name>,
  mode: Mode? = none,
) {
  @mark_party(edit tx, from)
  @mark_party(edit tx, to)
  for name in members { @move_player(edit tx, name, from, to, mode) }
}

fn Hub.move_player(
  edit self,
  edit tx: Tx,
  name: Name,
  from: List<Name>,
  to: List<Name>,
  mode: Mode?,
) {
  session = @sessions.get(name) else return
  was = session.presence else return
  if was.party != from { return }

  presence = Frozen.of(Presence { ..was.value, party: to, mode: mode else was.mode })
  moved = Session { ..session, presence, is_party_due: true }
  @sessions.put(name, moved)
  @directory.update(name, moved.player(name))
  tx.wake_all(news_for(name))
}
