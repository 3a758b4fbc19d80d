// Who is signed in right now, and which of their answers may have changed. Nothing here is saved,
// and nothing here waits.
//
// A change only marks answers as stale. Each watcher's own connection works them out again when
// it's ready to send, so a slow client skips to the latest answers, and holds nobody up.
part parties, spec/hub, spec/parties
part proofs/parties, proofs/in_step/hub, proofs/hidden_player/hub, proofs/block_direction/hub

import shared_state { SharedState, Table, Tx, Visitor }
import tasks
import ./contacts { Contacts }
import ./directory { Absence, Directory }
import ./joining { Answer }
import ./marks { Marks }
import ./names { Name, is_in_name_order }
import ./players { Mode, Player, Presence, Publication, max_party_size }

const news = tasks.Notify.new()
const sign_ins = tasks.Notify.new()

pub shared port Live = SharedState<Hub>

// One connection's hold on a player's name. It's void once they sign out, or sign in again.
pub type Login { pub readonly name: Name, id: Int }

// A player who hasn't published yet seems to be offline, and gets no notices.
data Session {
  login_id: Int,
  contacts: Frozen<Contacts>,
  presence: Frozen<Presence>? = none,
  is_party_due: Bool = false,  // The player has been moved, and hasn't been told yet.
}

fn Session.player(self, name: Name) -> Player? {
  Player { name, presence: try @presence, contacts: @contacts }
}

pub type Hub {
  sessions: Table<Name, Session> = Table(),
  directory: Directory = Directory(),

  // For each session, the friends to look at again. These aren't queues or tables, and their rows
  // last as long as the session, because a change that adds a row panics when memory is short. If
  // that happened to `sign_out`, friends would go on seeing a player who had left.
  stale: Table<Name, Marks> = Table(),
  logins: Int = 0,
}
  // **The directory is up to date.** It has the latest presence and contacts of each player who is
  // signed in and has published that they're visible, and it has nobody else.
  claim every name: Name { is_listing_of(@directory.listed(name), @sessions.get(name)) }

  // No login's id is used again.
  claim every name: Name {
    if @sessions.get(name) is some(session) { session.login_id <= @logins }
  }

  // **No change is missed.** Each answer that changes is marked stale, and stays so until its own
  // watcher takes it.
  claim every method except [take_news] {
    every watcher: Name { @marks_changes_since(old self, watcher) }
  }

// The login's player has signed in again, or has been signed out.
pub data VoidLogin {}

fn Hub.visit_tables(edit self, edit visitor: Visitor) {
  @sessions.visit(edit visitor)
  @directory.visit_tables(edit visitor)
  @stale.visit(edit visitor)
  proof same_players_same_answers(old self, self)
}

pub fn new() -> SharedState<Hub> { shared_state.new(Hub {}, Hub.visit_tables) }

pub fn Hub.is_current(self, login: Login) -> Bool {
  @sessions.get(login.name) is some(session) and session.login_id == login.id
}

// The same, for a connection to ask of the running hub.
pub fn is_current(login: Login) -> Bool { shared_state.read(Live, live => live.is_current(login)) }

pub fn check_current(login: Login) {
  if not is_current(login) { fail VoidLogin {} }
}

// This is woken when a login of that player's may have been replaced.
pub fn sign_ins_of(name: Name) -> tasks.Notify { sign_ins.derive_from_text(name) }

fn Hub.player(self, name: Name) -> Player? { (try @sessions.get(name)).player(name) }

// ## Changes

// The newest connection wins, so a player whose last one went dead isn't locked out.
pub fn Hub.sign_in(edit self, edit tx: Tx, name: Name, contacts: Frozen<Contacts>) -> Login {
  // The player starts with the given contacts and no presence, and any earlier login is void.
  claim result.name == name and result.id > old @logins
  claim identical(@sessions.get(name), some(Session { login_id: result.id, contacts }))
  claim @has_same_sessions(old self, but: name)

  @logins += 1
  @set_session(edit tx, name, Session { login_id: @logins, contacts })
  @stale.put(name, Marks())
  tx.wake_all(news_for(name))
  tx.wake_all(sign_ins_of(name))
  Login { name, id: @logins }
}

pub fn Hub.sign_out(edit self, edit tx: Tx, login: Login) {
  claim if (old self).is_current(login) {
    @sessions.get(login.name) is none and @has_same_sessions(old self, but: login.name)
  } else {
    identical(self, old self)
  }

  if not @is_current(login) { return }
  @set_session(edit tx, login.name, none)
  @stale.remove(login.name)
  tx.wake_all(news_for(login.name))
}

pub fn Hub.publish(edit self, edit tx: Tx, login: Login, asked: Publication) {
  claim succeeds == (old self).is_current(login)
  claim if fails { identical(self, old self) }
  claim if succeeds {
    (old @sessions).get(login.name) is some(was)
      and @sessions.get(login.name) is some(now)
      and now.presence is some(presence)
      and identical(now, Session { ..was, presence })
      and if asked.keeps_party and was.presence is some(earlier) {
        identical(presence.value, Presence { ..asked.presence.value, party: earlier.party })
      } else {
        identical(presence, asked.presence)
      }
  }

  claim @has_same_sessions(old self, but: login.name)

  if not @is_current(login) { fail VoidLogin {} }
  session = @sessions.at(login.name)
  presence = if asked.keeps_party and session.presence is some(earlier) {
    Frozen.of(Presence { ..asked.presence.value, party: earlier.party })
  } else {
    asked.presence
  }

  @set_session(edit tx, login.name, Session { ..session, presence })
}

// This takes no Login, since a connection may be replaced while it saves a block, and the block
// has to reach the new one.
pub fn Hub.set_contacts(edit self, edit tx: Tx, name: Name, contacts: Frozen<Contacts>) {
  claim if (old @sessions).get(name) is some(was) {
    @sessions.get(name) is some(now)
      and now.contacts == contacts
      and identical(now, Session { ..was, contacts: now.contacts })
  } else {
    @sessions.get(name) is none
  }

  claim @has_same_sessions(old self, but: name)

  session = @sessions.get(name) else return
  if session.contacts == contacts { return }  // so that listing them doesn't wake every friend
  @set_session(edit tx, name, Session { ..session, contacts })
}

// A player's changes to their own session go through here. Each affects both the party and the
// friends that they had, and those that they have now.
fn Hub.set_session(edit self, edit tx: Tx, name: Name, latest: Session?) {
  proved require if latest is some(session) { session.login_id <= @logins }
  claim identical(@sessions.get(name), latest) and @has_same_sessions(old self, but: name)
  claim @logins == old @logins
  claim @keeps_marks(old self)
  claim every watcher: Name {
    every friend: Name {
      @true_answer(watcher, friend) == (old self).true_answer(watcher, friend)
        or @is_stale(watcher, friend)
    }
  }

  @mark_dependents(edit tx, name)
  spec before = self
  match latest {
    some(session) => @sessions.put(name, session)
    none => @sessions.remove(name)
  }

  @directory.update(name, latest?.player(name))
  proof only_dependents_change(before, self, name)
  @mark_dependents(edit tx, name)
}

// Marks each answer that depends on this player: those that their party sees, and those about it.
// An invisible player never causes anyone else to be woken, which might show in their timing.
fn Hub.mark_dependents(edit self, edit tx: Tx, name: Name) {
  claim @only_adds_marks(old self)
  claim every watcher: Name {
    every friend: Name {
      if @depends_on(watcher, friend, name) { @is_stale(watcher, friend) }
    }
  }

  player = @player(name) else return
  if player.is_visible() {
    @mark_party(edit tx, player.presence.party)
  } else {
    @mark_friends(edit tx, player)
  }
}

// Marks the answers that are seen by, or are about, the players who list just this party.
fn Hub.mark_party(edit self, edit tx: Tx, party: List<Name>) {
  claim @only_adds_marks(old self) and @has_marked_party(party)

  for done, name in party {
    invariant @only_adds_marks(old self)
    invariant every earlier in party[..done] {
      if @published(earlier) is some(member) and member.presence.party == party {
        every friend: Name {
          if member.contacts.has_friend(friend) { @has_marked(member, friend) }
        }
      }
    }

    member = @player(name) else continue
    if member.presence.party == party { @mark_friends(edit tx, member) }
  }
}

// Marks what this player sees of their friends, and what those friends see of them.
fn Hub.mark_friends(edit self, edit tx: Tx, member: Player) {
  claim @only_adds_marks(old self)
  claim every friend: Name {
    if member.contacts.has_friend(friend) { @has_marked(member, friend) }
  }

  friends = member.contacts.with_relation(:friend)
  for done, friend in friends {
    invariant @only_adds_marks(old self)
    invariant every earlier in friends[..done] { @has_marked(member, earlier) }

    @mark(edit tx, member.name, friend)
    if member.is_visible() and @is_watching(friend, member.name) {
      @mark(edit tx, friend, member.name)
    }
  }
}

fn Hub.is_watching(self, watcher: Name, friend: Name) -> Bool {
  session = @sessions.get(watcher) else return false
  session.presence is not none and session.contacts.has_friend(friend)
}

fn Hub.mark(edit self, edit tx: Tx, watcher: Name, friend: Name) {
  claim @only_adds_marks(old self) and @is_stale(watcher, friend)

  if @stale.at(watcher).is_empty() { tx.wake_all(news_for(watcher)) }
  if not @stale.at(watcher).has(friend) { @stale.at_to_edit(watcher).add(friend) }
}

// ## Missing companions

// Returns none if the player hasn't published yet.
pub fn Hub.missing(self, login: Login) -> List<(Name, Absence)>? {
  claim succeeds == @is_current(login)
  claim if succeeds {
    match @published(login.name) {
      some(asker) => result is some(named) and named == @true_missing(asker)
      none => result is none
    }
  }

  // **No mixed messages.** While anyone is named, no friend is joinable.
  claim if succeeds and result is some(named) and named.size > 0 {
    every friend: Name { @true_answer(login.name, friend) != some(:joinable) }
  }

  // **Friends only.** Nobody is said to be online whom a notice would have to show as offline.
  claim if succeeds and result is some(named) and @published(login.name) is some(asker) {
    every (name, absence) in named {
      absence is :offline or @directory.true_answer(asker, name) is not :offline
    }
  }

  if not @is_current(login) { fail VoidLogin {} }
  player = try @player(login.name)
  proof absences_spoil_every_join(self, player)
  @directory.missing(player)
}

// ## News

// This is woken when `has_news` may have become true for that player.
pub fn news_for(name: Name) -> tasks.Notify { news.derive_from_text(name) }

pub fn Hub.has_news(self, login: Login) -> Bool {
  claim every friend: Name {
    if @is_stale(login.name, friend) { result }
  }

  claim if @is_party_due(login.name) { result }

  not @is_current(login)
    or not @stale.at(login.name).is_empty()
    or @sessions.at(login.name).is_party_due
}

// Returns the player's presence, if they've been moved since they last asked.
pub fn Hub.take_party(edit self, login: Login) -> Frozen<Presence>? {
  claim succeeds == (old self).is_current(login)
  claim if succeeds {
    (old @sessions).get(login.name) is some(was)
      and identical(result, if was.is_party_due { was.presence } else { none })
      and identical(@sessions.get(login.name), some(Session { ..was, is_party_due: false }))
  }

  claim @has_same_sessions(old self, but: login.name)

  if not @is_current(login) { fail VoidLogin {} }
  if not @sessions.at(login.name).is_party_due { return none }
  @sessions.at_to_edit(login.name).is_party_due = false
  proof same_players_same_answers(old self, self)
  @sessions.at(login.name).presence
}

// Returns the latest of each answer that may have changed, or none for someone who is no longer a
// friend. They're sorted by name, so that their order says nothing about what changed them.
pub fn Hub.take_news(edit self, login: Login) -> List<(Name, Answer?)> {
  claim succeeds == (old self).is_current(login)
  claim if succeeds { is_in_name_order(result) }
  claim if succeeds {
    every (friend, answer) in result { answer == (old self).true_answer(login.name, friend) }
  }

  claim if succeeds {
    every friend: Name {
      (old self).is_stale(login.name, friend) == any (name, _) in result { name == friend }
    }
  }

  // Nothing else changes.
  claim identical(self, Hub { ..old self, stale: @stale })
  claim every other: Name { other == login.name or @marks_changes_since(old self, other) }

  if not @is_current(login) { fail VoidLogin {} }
  stale = @stale.at(login.name).to_set().keys()
  if stale.is_empty() { return [] }
  @stale.put(login.name, Marks())
  watcher = @player(login.name) else panic("only a player who has published has stale answers")
  stale.sorted().map(name => (name, @answer(watcher, name)))
}

// Returns none for someone whom the watcher hasn't made their friend.
fn Hub.answer(self, watcher: Player, name: Name) -> Answer? {
  if watcher.contacts.has_friend(name) { @directory.answer(watcher, name) } else { none }
}
