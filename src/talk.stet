// The loop of a connection that has signed in, which answers its requests and sends its notices.
import shared_state
import server/listener
import server/rate { Rate }
import ./board { Board }
import ./hub { Live, Login }
import ./modes { Modes }
import ./notices
import ./pace
import ./protocol { Request }
import ./replies
import ./silence

const max_line_size = 32 << 10

// All that the loop does differently for one kind of request.
data Handling {
  limit: Rate,
  publishes: Bool = false,
  waits_for_disk: Bool = false,   // The replies before it are sent first.
  follows_notices: Bool = false,  // Its reply comes after the notices that are due.
}

fn handling_of(request: Request, has_published: Bool) -> Handling {
  match request {
    :publish(_) => Handling { limit: pace.announcements, publishes: true }
    :change_party(_) => Handling { limit: pace.announcements }
    :change_contact(_, _) => Handling {
      limit: if has_published { pace.announcements } else { pace.other_requests },
      waits_for_disk: true,
    }

    // The client mustn't be told that someone is missing while it still shows a friend as joinable.
    :list_missing => Handling { limit: pace.other_requests, follows_notices: true }
    :ping | :list_contacts(_) => Handling { limit: pace.other_requests }
  }
}

// This only ends by failing, and `connections` decides what the client is then told.
pub fn converse(edit connection: listener.Connection, login: Login, modes: Modes) {
  // A request is only carried out if its connection still had the player's name after its wait.
  claim before replies.respond(acting, _) {
    acting == login
      and last hub.Hub.is_current(_, login) returned true
      and after pace.wait_for_turn returned _ { hub.Hub.is_current(_, login) called }
  }

  name = login.name
  connection.send("ok {name}\n")

  var shown = Board(), has_published = false
  loop {
    send_notices(edit connection, login, edit shown)
    connection.mark_idle()
    line = connection.read_line_or(
      max_line_size,
      hub.news_for(name),
      () => shared_state.read(Live, live => live.has_news(login)),
    ) else continue

    request = protocol.parse_request(name, line, modes)
    handling = handling_of(request, has_published)
    if handling.waits_for_disk { connection.flush() }
    pace.wait_for_turn(edit connection, handling.limit, name, () => hub.is_current(login))
    hub.check_current(login)
    reply = silence.pause_for(() => replies.respond(login, request))
    if handling.follows_notices { send_notices(edit connection, login, edit shown) }
    connection.send("{reply}\n")
    if handling.publishes { has_published = true }
  }
}

fn send_notices(edit connection: listener.Connection, login: Login, edit shown: Board) {
  text = notices.take_text(login, edit shown)
  if not text.is_empty() { connection.send(text) }
}
