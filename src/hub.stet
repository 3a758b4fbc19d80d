// Who is signed in right now. Nothing here is saved, and nothing here waits.
import shared_state { SharedState, Table, Tx, Visitor }
import tasks
import ./names { Name }

const news = tasks.Notify.new()

pub shared port Live = SharedState<Hub>

// One connection's hold on a player's name. It's void once that player signs in again.
pub type Login { pub readonly name: Name, id: Int }

data Session { login_id: Int }

pub type Hub { sessions: Table<Name, Session> = Table(), logins: Int = 0 }

// The connection's player has signed in on another one.
pub data Replaced {}

fn Hub.visit_tables(edit self, edit visitor: Visitor) { @sessions.visit(edit visitor) }

pub fn new() -> SharedState<Hub> { shared_state.new(Hub {}, Hub.visit_tables) }

// This is woken when `has_news` may have become true for that player.
pub fn news_for(name: Name) -> tasks.Notify { news.derive_from_text(name) }

pub fn Hub.is_current(self, login: Login) -> Bool {
  @sessions.get(login.name) is some(session) and session.login_id == login.id
}

pub fn Hub.has_news(self, login: Login) -> Bool { not @is_current(login) }

// The newest connection wins, so a player whose last one went dead isn't locked out.
pub fn Hub.sign_in(edit self, edit tx: Tx, name: Name) -> Login {
  @logins += 1
  @sessions.put(name, Session { login_id: @logins })
  tx.wake_all(news_for(name))
  Login { name, id: @logins }
}

pub fn Hub.sign_out(edit self, login: Login) {
  if @is_current(login) { @sessions.remove(login.name) }
}
