// Handles one connection: it signs a player in, and then answers their requests and sends their
// notices.
import error
import net
import shared_state
import tasks
import server/auth_throttle
import server/config
import server/listener
import server/slots
import ./board { Board }
import ./contacts { Action, Contacts, Refusal }
import ./hub { Live, Login, PartyRefusal, Replaced }
import ./modes { Modes }
import ./names { Name }
import ./notices
import ./pace
import ./protocol { BadLine, Request }
import ./publishing { BadPresence }
import ./saved
import ./silence { Silence }

const max_hello_size = 1024
const max_line_size = 32 << 10
const hello_timeout = 10s

// A connection that has been replaced, or signed out for its silence, has this long to say so.
const goodbye_timeout = 1s

pub const options: listener.Options = listener.Options {
  idle_timeout: hello_timeout,
  request_read_timeout: 30s,
  shutdown_timeout: 4s,
  files_per_connection: 0,
  memory_per_connection: 512 << 10,  // with full lists of friends, blocks and maps

  // One change may mark an answer for every friend of a whole party.
  limits: tasks.Limits { cpu: :per_slice(10s), memory: 64 << 20 },
}

// However the connection ends, even in a panic, its player goes offline.
unique type Online { login: Login } cleanup sign_out(login)

// The hub is given saved contacts inside this, so that it never gets older ones after newer ones.
fn without_waiting<T>(work: nonblocking fn() -> T) -> T { work() }

spec fn is_as_saved(player: Name, contacts: Contacts) -> Bool {
  last saved.contacts_of(player) returned found and identical(found, contacts)
}

fn sign_in(player: Name) -> Login {
  claim result.name == player
  claim before hub.Hub.sign_in(_, _, name, given) {
    name == player and is_as_saved(player, given.value)
  }

  without_waiting(() => {
    contacts = Frozen.of(saved.contacts_of(player))
    shared_state.change(Live, (live, tx) => live.sign_in(edit tx, player, contacts))
  })
}

fn sign_out(login: Login) {
  shared_state.change(Live, (live, tx) => live.sign_out(edit tx, login))
}

pub fn handle_connection(
  edit connection: listener.Connection,
  tokens: config.Tokens,
  modes: Modes,
) {
  // A connection only acts as the player whose token it gave.
  claim before serve_player(_, player, _) {
    last auth_throttle.verify_token_text returned :valid(owner) and owner == player
  }

  connection.mark_idle()
  hello = connection.read_line(max_hello_size)
  token = protocol.parse_hello(hello) catch e { return connection.send("bye {e.name}\n") }
  name = match auth_throttle.verify_token_text(connection.socket, token, tokens) {
    :valid(owner) => Name.of(owner) else panic("main has checked each token's name")
    :invalid => return connection.send("bye bad_token\n")
    :try_later => return connection.send("bye try_later\n")
  }

  if not config.has_memory_for_growth() { fail listener.EndReason.full }
  if not pace.may_sign_in(name) { return connection.send("bye try_later\n") }
  connection.idle_timeout = forever  // From here on, `Silence` keeps the time.

  // A line that can't be understood ends the connection. Otherwise friends would go on seeing a
  // presence that the player has tried to replace.
  serve_player(edit connection, name, modes) catch e {
    match e {
      BadPresence(reason) => connection.send("bye {reason.name}\n")
      BadLine(reason) => connection.send("bye {reason.name}\n")
      Replaced(_) => connection.send("bye replaced\n")
      listener.EndReason(reason) => fail reason
    }
  }
}

fn serve_player(edit connection: listener.Connection, name: Name, modes: Modes) {
  claim before sign_in(player) { player == name }
  claim before converse(_, acting, _) { last sign_in(name) returned given and given == acting }

  login = sign_in(name)
  _online = Online { login }
  with Silence = silence.start() {
    tasks.cancel_when(
      () => converse(edit connection, login, modes),
      () => wait_until_overdue(login),
    ) catch Replaced(replaced) {
      if Silence.has_run_out() { fail listener.EndReason.idle }
      fail replaced
    }
  }
}

// Returns once the connection has lost its player, and has had time to end by itself. It can't do
// that if its client has stopped reading, so a silent player is signed out from here.
fn wait_until_overdue(login: Login) {
  if silence.wait_for_timeout(hub.sign_ins_of(login.name), () => is_current(login)) {
    sign_out(login)
  }

  // A save mustn't be canceled, since the store would then finish it out of turn.
  _ = slots.run_when_free(turn_of(login.name), () => 1, forever, () => {})
  _ = tasks.sleep(goodbye_timeout)
}

fn converse(edit connection: listener.Connection, login: Login, modes: Modes) {
  // A request is only carried out if its connection still had the player's name after its wait.
  claim before respond(acting, _) {
    acting == login
      and last hub.Hub.is_current(_, login) returned true
      and after pace.wait_for_turn returned _ { hub.Hub.is_current(_, login) called }
  }

  name = login.name
  connection.send("ok {name}\n")

  var shown = Board(), has_published = false
  loop {
    send_notices(edit connection, login, edit shown)
    connection.mark_idle()
    line = connection.read_line_or(
      max_line_size,
      hub.news_for(name),
      () => shared_state.read(Live, live => live.has_news(login)),
    ) else continue

    request = protocol.parse_request(name, line, modes)
    if request is :change_contact(_, _) { connection.flush() }  // It will wait for the disk.
    limit = pace.rate_of(request, has_published)
    pace.wait_for_turn(edit connection, limit, name, () => is_current(login))
    check_current(login)
    Silence.pause()
    reply = respond(login, request)
    Silence.restart()

    // The client mustn't be told that someone is missing while it still shows a friend as joinable.
    if request is :list_missing { send_notices(edit connection, login, edit shown) }
    connection.send("{reply}\n")
    if request is :publish(_) { has_published = true }
  }
}

fn is_current(login: Login) -> Bool { shared_state.read(Live, live => live.is_current(login)) }

fn check_current(login: Login) {
  if not is_current(login) { fail Replaced {} }
}

fn send_notices(edit connection: listener.Connection, login: Login, edit shown: Board) {
  text = notices.take_text(login, edit shown)
  if not text.is_empty() { connection.send(text) }
}

fn respond(login: Login, request: Request) -> Text {
  // A change of contacts only gets `ok` if that very change was saved.
  claim if succeeds and result == "ok" and request is :change_contact(action, other) {
    saved.change_contact(login.name, action, other) returned _
  }

  claim before saved.change_contact(player, _, _) { player == login.name }

  // A `publish` only gets a reply once the hub has that very presence.
  claim if succeeds and request is :publish(_) { hub.Hub.publish returned _ }
  claim before hub.Hub.publish(_, _, acting, given) {
    acting == login and request is :publish(asked) and identical(given, asked)
  }

  // A party request is one change to the hub, as this player, and only gets `ok` if that succeeds.
  claim if succeeds and request is :change_party(_) { shared_state.change.calls.size <= 1 }
  claim if succeeds and result == "ok" and request is :change_party(_) {
    hub.Hub.change_party returned _
  }

  claim before hub.Hub.change_party(_, _, acting, given) {
    acting == login and request is :change_party(asked) and given == asked
  }

  // Asking who is missing is a read of the hub, as this player, and changes nothing.
  claim before hub.Hub.missing(_, acting) { acting == login }
  claim if succeeds and request is :list_missing {
    shared_state.change never called and saved.change_contact never called
  }

  match request {
    :ping => "ok"
    :publish(publication) => {
      shared_state.change(Live, (live, tx) => live.publish(edit tx, login, publication))
      "ok"
    }
    :change_party(change) => {
      shared_state.change(
        Live,
        (live, tx) => live.change_party(edit tx, login, change),
      ) catch PartyRefusal(reason) {
        return "error {reason.word()}"
      }

      "ok"
    }
    :change_contact(action, other) => change_contact_in_turn(login, action, other)
    :list_contacts(relation) => {
      // The hub can be behind the store, if `follow_stopped_save` was itself stopped.
      var reply = "ok"
      for name in refresh_contacts(login.name).with_relation(relation) { reply.add(" {name}") }
      reply
    }
    :list_missing => {
      missing = shared_state.read(Live, live => live.missing(login)) else return "error unpublished"
      var reply = "ok"
      for (name, absence) in missing { reply.add(" {name}={absence.name}") }
      reply
    }
  }
}

// If a connection is stopped as it saves, the store finishes without it, and the hub has to follow.
unique type Saving { player: Name } cleanup follow_stopped_save(player)

fn follow_stopped_save(player: Name) {
  saved.wait_for_earlier_changes() catch e { Log.line("can't save a change of contacts: {e}") }
  _ = refresh_contacts(player)
}

// A connection may be replaced while it saves a change, and the store saves two that overlap in
// either order. So a player's changes take turns, or an old `unblock` could undo a new `block`.
fn change_contact_in_turn(login: Login, action: Action, other: Name) -> Text {
  claim before saved.change_contact(player, _, _) {
    player == login.name and last check_current(login) returned _
  }

  reply = slots.run_when_free(
    turn_of(login.name),
    () => if is_current(login) { 1 } else { none },  // With none, it stops waiting.
    forever,
    () => {
      check_current(login)
      saving = Saving { player: login.name }
      outcome = change_contact(login.name, action, other)
      saving.cancel_cleanup()
      outcome
    },
  )

  if reply is none { check_current(login) }
  reply else "error try_again"
}

fn turn_of(player: Name) -> Text { "contacts of {player}" }

fn change_contact(player: Name, action: Action, other: Name) -> Text {
  claim if result == "ok" { saved.change_contact(player, action, other) returned _ }

  // Unless the change was refused, the hub is brought up to date afterward, even if the store
  // failed.
  claim after saved.change_contact returned _ { refresh_contacts(player) returned _ }
  claim after saved.change_contact failed error.Error(_) { refresh_contacts(player) returned _ }

  var reply = "ok"
  saved.change_contact(player, action, other) catch e {
    match e {
      Refusal(reason) => return "error {reason.name}"
      error.Error(failure) => {
        Log.line("can't save a change of contacts: {failure}")
        reply = "error try_again"  // It may still have been saved, so the hub is updated anyway.
      }
    }
  }

  _ = refresh_contacts(player)
  reply
}

// Gives the hub a player's saved contacts, and returns them.
fn refresh_contacts(player: Name) -> Frozen<Contacts> {
  claim hub.Hub.set_contacts called
  claim before hub.Hub.set_contacts(_, _, name, given) {
    name == player and is_as_saved(player, given.value)
  }

  without_waiting(() => {
    contacts = Frozen.of(saved.contacts_of(player))
    shared_state.change(Live, (live, tx) => live.set_contacts(edit tx, player, contacts))
    contacts
  })
}

// The listener calls this whenever a connection ends, unless handle_connection returned normally.
pub fn send_goodbye(socket: net.Conn, reason: listener.EndReason) {
  match reason {
    :full => _ = Net.write(socket, "bye busy\n")
    :idle => _ = Net.write(socket, "bye idle\n")
    :draining => _ = Net.write(socket, "bye shutdown\n")
    :too_long => _ = Net.write(socket, "bye too_long\n")
    :stopped(_) | :closed | :aborted => {}
  }
}
