// Handles one connection: it signs a player in, and then answers their requests.
import error
import net
import shared_state
import tasks
import server/auth_throttle
import server/config
import server/listener
import ./contacts { Action, Refusal }
import ./hub { Live, Login, Replaced }
import ./names { Name }
import ./protocol { BadLine, Request }
import ./saved

const max_hello_size = 1024
const max_line_size = 16 << 10
const hello_timeout = 10s

// A client that has crashed stays on its friends' lists for this long.
const silence_timeout = 60s

pub const options: listener.Options = listener.Options {
  idle_timeout: hello_timeout,
  shutdown_timeout: 4s,
  files_per_connection: 0,
  limits: tasks.Limits { cpu: :per_slice(10s), memory: 16 << 20 },
}

// However the connection ends, even in a panic, its player goes offline.
unique type Online { login: Login } cleanup sign_out(login)

fn sign_out(login: Login) { shared_state.change(Live, (live, _) => live.sign_out(login)) }

pub fn handle_connection(edit connection: listener.Connection, tokens: config.Tokens) {
  connection.mark_idle()
  hello = connection.read_line(max_hello_size)
  token = protocol.parse_hello(hello) catch e { return connection.send("bye {e.name}\n") }
  name = match auth_throttle.verify_token_text(connection.socket, token, tokens) {
    :valid(owner) => Name.of(owner) else panic("main has checked each token's name")
    :invalid => return connection.send("bye bad_token\n")
    :try_later => return connection.send("bye try_later\n")
  }

  if not config.has_memory_for_growth() { fail listener.EndReason.full }
  connection.idle_timeout = silence_timeout
  serve_player(edit connection, name) catch e {
    match e {
      BadLine(reason) => connection.send("bye {reason.name}\n")
      Replaced(_) => connection.send("bye replaced\n")
      listener.EndReason(reason) => fail reason
    }
  }
}

fn serve_player(edit connection: listener.Connection, name: Name) {
  online = Online { login: shared_state.change(Live, (live, tx) => live.sign_in(edit tx, name)) }
  connection.send("ok {name}\n")
  loop {
    connection.mark_idle()
    line = connection.read_line_or(
      max_line_size,
      hub.news_for(name),
      () => shared_state.read(Live, live => live.has_news(online.login)),
    )

    if not shared_state.read(Live, live => live.is_current(online.login)) { fail Replaced {} }
    request = protocol.parse_request(line else continue)
    connection.send("{respond(online.login, request)}\n")
  }
}

fn respond(login: Login, request: Request) -> Text {
  match request {
    :ping => "ok"
    :change_contact(action, other) => change_contact(login.name, action, other)
    :list_contacts(relation) => {
      var reply = "ok"
      for name in saved.contacts_of(login.name).with_relation(relation) { reply.add(" {name}") }
      reply
    }
  }
}

fn change_contact(player: Name, action: Action, other: Name) -> Text {
  saved.change_contact(player, action, other) catch e {
    match e {
      Refusal(reason) => return "error {reason.name}"
      error.Error(failure) => {
        Log.line("can't save a change of contacts: {failure}")
        return "error try_again"
      }
    }
  }

  "ok"
}

// The listener calls this whenever a connection ends, unless handle_connection returned normally.
pub fn send_goodbye(socket: net.Conn, reason: listener.EndReason) {
  match reason {
    :full => _ = Net.write(socket, "bye busy\n")
    :idle => _ = Net.write(socket, "bye idle\n")
    :draining => _ = Net.write(socket, "bye shutdown\n")
    :too_long => _ = Net.write(socket, "bye too_long\n")
    :stopped(_) | :closed | :aborted => {}
  }
}
