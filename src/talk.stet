// Handles one connection: it signs a player in, and then answers their requests and sends their
// notices.
import net
import shared_state
import tasks
import server/auth_throttle
import server/config
import server/listener
import ./board { Board }
import ./hub { Live, Login, PartyRefusal, Replaced }
import ./modes { Modes }
import ./names { Name }
import ./notices
import ./pace
import ./protocol { BadLine, Request }
import ./publishing { BadPresence }
import ./saved
import ./saving
import ./silence { Silence }

const max_hello_size = 1024
const max_line_size = 32 << 10
const hello_timeout = 10s

// A connection that has been replaced, or signed out for its silence, has this long to say so.
const goodbye_timeout = 1s

pub const options: listener.Options = listener.Options {
  idle_timeout: hello_timeout,
  request_read_timeout: 30s,
  shutdown_timeout: 4s,
  files_per_connection: 0,
  memory_per_connection: 512 << 10,  // with full lists of friends, blocks and maps

  // One change may mark an answer for every friend of a whole party.
  limits: tasks.Limits { cpu: :per_slice(10s), memory: 64 << 20 },
}

// However the connection ends, even in a panic, its player goes offline.
unique type Online { login: Login } cleanup sign_out(login)

fn sign_out(login: Login) {
  shared_state.change(Live, (live, tx) => live.sign_out(edit tx, login))
}

pub fn handle_connection(
  edit connection: listener.Connection,
  tokens: config.Tokens,
  modes: Modes,
) {
  // A connection only acts as the player whose token it gave.
  claim before serve_player(_, player, _) {
    last auth_throttle.verify_token_text returned :valid(owner) and owner == player
  }

  connection.mark_idle()
  hello = connection.read_line(max_hello_size)
  token = protocol.parse_hello(hello) catch e { return connection.send("bye {e.name}\n") }
  name = match auth_throttle.verify_token_text(connection.socket, token, tokens) {
    :valid(owner) => Name.of(owner) else panic("main has checked each token's name")
    :invalid => return connection.send("bye bad_token\n")
    :try_later => return connection.send("bye try_later\n")
  }

  if not config.has_memory_for_growth() { fail listener.EndReason.full }
  if not pace.may_sign_in(name) { return connection.send("bye try_later\n") }
  connection.idle_timeout = forever  // From here on, `Silence` keeps the time.

  // A line that can't be understood ends the connection. Otherwise friends would go on seeing a
  // presence that the player has tried to replace.
  serve_player(edit connection, name, modes) catch e {
    match e {
      BadPresence(reason) => connection.send("bye {reason.name}\n")
      BadLine(reason) => connection.send("bye {reason.name}\n")
      Replaced(_) => connection.send("bye replaced\n")
      listener.EndReason(reason) => fail reason
    }
  }
}

fn serve_player(edit connection: listener.Connection, name: Name, modes: Modes) {
  claim before saving.sign_in_with_contacts(player) { player == name }
  claim before converse(_, acting, _) {
    last saving.sign_in_with_contacts(name) returned given and given == acting
  }

  login = saving.sign_in_with_contacts(name)
  _online = Online { login }
  with Silence = silence.start() {
    tasks.cancel_when(
      () => converse(edit connection, login, modes),
      () => wait_until_overdue(login),
    ) catch Replaced(replaced) {
      if Silence.has_run_out() { fail listener.EndReason.idle }
      fail replaced
    }
  }
}

// Returns once the connection has lost its player, and has had time to end by itself. It can't do
// that if its client has stopped reading, so a silent player is signed out from here.
fn wait_until_overdue(login: Login) {
  if silence.wait_for_timeout(hub.sign_ins_of(login.name), () => hub.is_current(login)) {
    sign_out(login)
  }

  // A save mustn't be canceled, since the store would then finish it out of turn.
  saving.wait_until_finished(login.name)
  _ = tasks.sleep(goodbye_timeout)
}

fn converse(edit connection: listener.Connection, login: Login, modes: Modes) {
  // A request is only carried out if its connection still had the player's name after its wait.
  claim before respond(acting, _) {
    acting == login
      and last hub.Hub.is_current(_, login) returned true
      and after pace.wait_for_turn returned _ { hub.Hub.is_current(_, login) called }
  }

  name = login.name
  connection.send("ok {name}\n")

  var shown = Board(), has_published = false
  loop {
    send_notices(edit connection, login, edit shown)
    connection.mark_idle()
    line = connection.read_line_or(
      max_line_size,
      hub.news_for(name),
      () => shared_state.read(Live, live => live.has_news(login)),
    ) else continue

    request = protocol.parse_request(name, line, modes)
    if request is :change_contact(_, _) { connection.flush() }  // It will wait for the disk.
    limit = pace.rate_of(request, has_published)
    pace.wait_for_turn(edit connection, limit, name, () => hub.is_current(login))
    hub.check_current(login)
    Silence.pause()
    reply = respond(login, request)
    Silence.restart()

    // The client mustn't be told that someone is missing while it still shows a friend as joinable.
    if request is :list_missing { send_notices(edit connection, login, edit shown) }
    connection.send("{reply}\n")
    if request is :publish(_) { has_published = true }
  }
}

fn send_notices(edit connection: listener.Connection, login: Login, edit shown: Board) {
  text = notices.take_text(login, edit shown)
  if not text.is_empty() { connection.send(text) }
}

fn respond(login: Login, request: Request) -> Text {
  // A change of contacts only gets `ok` if that very change was saved.
  claim if succeeds and result == "ok" and request is :change_contact(action, other) {
    saved.change_contact(login.name, action, other) returned _
  }

  claim before saved.change_contact(player, _, _) { player == login.name }

  // A `publish` only gets a reply once the hub has that very presence.
  claim if succeeds and request is :publish(_) { hub.Hub.publish returned _ }
  claim before hub.Hub.publish(_, _, acting, given) {
    acting == login and request is :publish(asked) and identical(given, asked)
  }

  // A party request is one change to the hub, as this player, and only gets `ok` if that succeeds.
  claim if succeeds and request is :change_party(_) { shared_state.change.calls.size <= 1 }
  claim if succeeds and result == "ok" and request is :change_party(_) {
    hub.Hub.change_party returned _
  }

  claim before hub.Hub.change_party(_, _, acting, given) {
    acting == login and request is :change_party(asked) and given == asked
  }

  // Asking who is missing is a read of the hub, as this player, and changes nothing.
  claim before hub.Hub.missing(_, acting) { acting == login }
  claim if succeeds and request is :list_missing {
    shared_state.change never called and saved.change_contact never called
  }

  match request {
    :ping => "ok"
    :publish(publication) => {
      shared_state.change(Live, (live, tx) => live.publish(edit tx, login, publication))
      "ok"
    }
    :change_party(change) => {
      shared_state.change(
        Live,
        (live, tx) => live.change_party(edit tx, login, change),
      ) catch PartyRefusal(reason) {
        return "error {reason.word()}"
      }

      "ok"
    }
    :change_contact(action, other) => match saving.save_in_turn(login, action, other) {
      :confirmed => "ok"
      :refused(reason) => "error {reason.name}"
      :unconfirmed => "error try_again"
    }
    :list_contacts(relation) => {
      // The hub can be behind the store, if the cleanup of a stopped save was itself stopped.
      contacts = saving.refresh_contacts(login.name)
      var reply = "ok"
      for name in contacts.with_relation(relation) { reply.add(" {name}") }
      reply
    }
    :list_missing => {
      missing = shared_state.read(Live, live => live.missing(login)) else return "error unpublished"
      var reply = "ok"
      for (name, absence) in missing { reply.add(" {name}={absence.name}") }
      reply
    }
  }
}

// The listener calls this whenever a connection ends, unless handle_connection returned normally.
pub fn send_goodbye(socket: net.Conn, reason: listener.EndReason) {
  match reason {
    :full => _ = Net.write(socket, "bye busy\n")
    :idle => _ = Net.write(socket, "bye idle\n")
    :draining => _ = Net.write(socket, "bye shutdown\n")
    :too_long => _ = Net.write(socket, "bye too_long\n")
    :stopped(_) | :closed | :aborted => {}
  }
}
