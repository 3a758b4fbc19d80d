// The loop of a connection that has signed in, which answers its requests and sends its notices.
import shared_state
import server/listener
import ./board { Board }
import ./hub { Live, Login, PartyRefusal }
import ./modes { Modes }
import ./notices
import ./pace
import ./protocol { Request }
import ./saved
import ./saving
import ./silence { Silence }

const max_line_size = 32 << 10

// This only ends by failing, and `connections` decides what the client is then told.
pub fn converse(edit connection: listener.Connection, login: Login, modes: Modes) {
  // A request is only carried out if its connection still had the player's name after its wait.
  claim before respond(acting, _) {
    acting == login
      and last hub.Hub.is_current(_, login) returned true
      and after pace.wait_for_turn returned _ { hub.Hub.is_current(_, login) called }
  }

  name = login.name
  connection.send("ok {name}\n")

  var shown = Board(), has_published = false
  loop {
    send_notices(edit connection, login, edit shown)
    connection.mark_idle()
    line = connection.read_line_or(
      max_line_size,
      hub.news_for(name),
      () => shared_state.read(Live, live => live.has_news(login)),
    ) else continue

    request = protocol.parse_request(name, line, modes)
    if request is :change_contact(_, _) { connection.flush() }  // It will wait for the disk.
    limit = pace.rate_of(request, has_published)
    pace.wait_for_turn(edit connection, limit, name, () => hub.is_current(login))
    hub.check_current(login)
    Silence.pause()
    reply = respond(login, request)
    Silence.restart()

    // The client mustn't be told that someone is missing while it still shows a friend as joinable.
    if request is :list_missing { send_notices(edit connection, login, edit shown) }
    connection.send("{reply}\n")
    if request is :publish(_) { has_published = true }
  }
}

fn send_notices(edit connection: listener.Connection, login: Login, edit shown: Board) {
  text = notices.take_text(login, edit shown)
  if not text.is_empty() { connection.send(text) }
}

fn respond(login: Login, request: Request) -> Text {
  // A change of contacts only gets `ok` if that very change was saved.
  claim if succeeds and result == "ok" and request is :change_contact(action, other) {
    saved.change_contact(login.name, action, other) returned _
  }

  claim before saved.change_contact(player, _, _) { player == login.name }

  // A `publish` only gets a reply once the hub has that very presence.
  claim if succeeds and request is :publish(_) { hub.Hub.publish returned _ }
  claim before hub.Hub.publish(_, _, acting, given) {
    acting == login and request is :publish(asked) and identical(given, asked)
  }

  // A party request is one change to the hub, as this player, and only gets `ok` if that succeeds.
  claim if succeeds and request is :change_party(_) { shared_state.change.calls.size <= 1 }
  claim if succeeds and result == "ok" and request is :change_party(_) {
    hub.Hub.change_party returned _
  }

  claim before hub.Hub.change_party(_, _, acting, given) {
    acting == login and request is :change_party(asked) and given == asked
  }

  // Asking who is missing is a read of the hub, as this player, and changes nothing.
  claim before hub.Hub.missing(_, acting) { acting == login }
  claim if succeeds and request is :list_missing {
    shared_state.change never called and saved.change_contact never called
  }

  match request {
    :ping => "ok"
    :publish(publication) => {
      shared_state.change(Live, (live, tx) => live.publish(edit tx, login, publication))
      "ok"
    }
    :change_party(change) => {
      shared_state.change(
        Live,
        (live, tx) => live.change_party(edit tx, login, change),
      ) catch PartyRefusal(reason) {
        return "error {reason.word()}"
      }

      "ok"
    }
    :change_contact(action, other) => match saving.save_in_turn(login, action, other) {
      :confirmed => "ok"
      :refused(reason) => "error {reason.name}"
      :unconfirmed => "error try_again"
    }
    :list_contacts(relation) => {
      // The hub can be behind the store, if the cleanup of a stopped save was itself stopped.
      contacts = saving.refresh_contacts(login.name)
      var reply = "ok"
      for name in contacts.with_relation(relation) { reply.add(" {name}") }
      reply
    }
    :list_missing => {
      missing = shared_state.read(Live, live => live.missing(login)) else return "error unpublished"
      var reply = "ok"
      for (name, absence) in missing { reply.add(" {name}={absence.name}") }
      reply
    }
  }
}
