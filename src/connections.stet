// How a connection begins and ends. `talk` has what comes between.
//
// Every `bye` line is sent from here. `handle` sends those that a line or a newer connection
// causes, and `send_goodbye` those that come from the listener, or from silence.
import net
import shared_state
import tasks
import server/auth_throttle
import server/config
import server/listener
import ./hub { Live, Login, VoidLogin }
import ./modes { Modes }
import ./names { Name }
import ./pace
import ./protocol { BadLine }
import ./publishing { BadPresence }
import ./saving
import ./silence { Silence }
import ./talk

const max_hello_size = 1024
const hello_timeout = 10s

// A connection whose login is void has this long to say why.
const goodbye_timeout = 1s

pub const options: listener.Options = listener.Options {
  idle_timeout: hello_timeout,
  request_read_timeout: 30s,
  shutdown_timeout: 4s,
  files_per_connection: 0,
  memory_per_connection: 512 << 10,  // with full lists of friends, blocks and maps

  // One change may mark an answer for every friend of a whole party.
  limits: tasks.Limits { cpu: :per_slice(10s), memory: 64 << 20 },
}

// Why a connection can't act as a player, or no longer can. The client is told the case's name.
type Dismissal = bad_token | try_later | replaced

pub fn handle(edit connection: listener.Connection, tokens: config.Tokens, modes: Modes) {
  // A connection only acts as the player whose token it gave.
  claim before serve_player(_, player, _) {
    last auth_throttle.verify_token_text returned :valid(owner) and owner == player
  }

  // A line that can't be understood ends the connection. Otherwise friends would go on seeing a
  // presence that the player has tried to replace.
  {
    name = admit(edit connection, tokens)
    serve_player(edit connection, name, modes)
  } catch e {
    match e {
      BadLine(reason) => connection.send("bye {reason.name}\n")
      BadPresence(reason) => connection.send("bye {reason.name}\n")
      Dismissal(reason) => connection.send("bye {reason.name}\n")
      listener.EndReason(reason) => fail reason
    }
  }
}

// The listener calls this whenever a connection ends, unless `handle` returned normally.
pub fn send_goodbye(socket: net.Conn, reason: listener.EndReason) {
  match reason {
    :full => _ = Net.write(socket, "bye busy\n")
    :idle => _ = Net.write(socket, "bye idle\n")
    :draining => _ = Net.write(socket, "bye shutdown\n")
    :too_long => _ = Net.write(socket, "bye too_long\n")
    :stopped(_) | :closed | :aborted => {}
  }
}

// Reads the `hello`, and returns its player if they may sign in now.
fn admit(edit connection: listener.Connection, tokens: config.Tokens) -> Name {
  connection.mark_idle()
  token = protocol.parse_hello(connection.read_line(max_hello_size))
  name = match auth_throttle.verify_token_text(connection.socket, token, tokens) {
    :valid(owner) => Name.of(owner) else panic("main has checked each token's name")
    :invalid => fail Dismissal.bad_token
    :try_later => fail Dismissal.try_later
  }

  if not config.has_memory_for_growth() { fail listener.EndReason.full }
  if not pace.may_sign_in(name) { fail Dismissal.try_later }
  name
}

// However the connection ends, even in a panic, its player goes offline.
unique type Online { login: Login } cleanup sign_out(login)

fn sign_out(login: Login) {
  shared_state.change(Live, (live, tx) => live.sign_out(edit tx, login))
}

fn serve_player(edit connection: listener.Connection, name: Name, modes: Modes) {
  claim before saving.sign_in_with_contacts(player) { player == name }
  claim before talk.converse(_, acting, _) {
    last saving.sign_in_with_contacts(name) returned given and given == acting
  }

  connection.idle_timeout = forever  // From here on, `Silence` keeps the time.
  login = saving.sign_in_with_contacts(name)
  _online = Online { login }
  with Silence = silence.start() {
    tasks.cancel_when(
      () => talk.converse(edit connection, login, modes),
      () => wait_until_overdue(login),
    ) catch VoidLogin(_) {
      // Only silence and a newer connection can make a login void while its connection runs.
      if Silence.has_run_out() { fail listener.EndReason.idle }
      fail Dismissal.replaced
    }
  }
}

// Returns once the login is void, and its connection has had time to end by itself. It can't do
// that if its client has stopped reading, so a silent player is signed out from here.
fn wait_until_overdue(login: Login) {
  if silence.wait_for_timeout(hub.sign_ins_of(login.name), () => hub.is_current(login)) {
    sign_out(login)
  }

  // A save mustn't be canceled, since the store would then finish it out of turn.
  saving.wait_until_finished(login.name)
  _ = tasks.sleep(goodbye_timeout)
}
