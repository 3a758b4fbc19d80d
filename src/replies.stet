// Carries out one request, and words its reply.
import shared_state
import ./hub { Live, Login, PartyRefusal }
import ./protocol { Request }
import ./saved
import ./saving

pub fn respond(login: Login, request: Request) -> Text {
  // A change of contacts only gets `ok` if that very change was saved.
  claim if succeeds and result == "ok" and request is :change_contact(action, other) {
    saved.change_contact(login.name, action, other) returned _
  }

  claim before saved.change_contact(player, _, _) { player == login.name }

  // A `publish` only gets a reply once the hub has that very presence.
  claim if succeeds and request is :publish(_) { hub.Hub.publish returned _ }
  claim before hub.Hub.publish(_, _, acting, given) {
    acting == login and request is :publish(asked) and identical(given, asked)
  }

  // A party request is one change to the hub, as this player, and only gets `ok` if that succeeds.
  claim if succeeds and request is :change_party(_) { shared_state.change.calls.size <= 1 }
  claim if succeeds and result == "ok" and request is :change_party(_) {
    hub.Hub.change_party returned _
  }

  claim before hub.Hub.change_party(_, _, acting, given) {
    acting == login and request is :change_party(asked) and given == asked
  }

  // Asking who is missing is a read of the hub, as this player, and changes nothing.
  claim before hub.Hub.missing(_, acting) { acting == login }
  claim if succeeds and request is :list_missing {
    shared_state.change never called and saved.change_contact never called
  }

  match request {
    :ping => "ok"
    :publish(publication) => {
      shared_state.change(Live, (live, tx) => live.publish(edit tx, login, publication))
      "ok"
    }
    :change_party(change) => {
      shared_state.change(
        Live,
        (live, tx) => live.change_party(edit tx, login, change),
      ) catch PartyRefusal(reason) {
        return "error {reason.word()}"
      }

      "ok"
    }
    :change_contact(action, other) => match saving.save_in_turn(login, action, other) {
      :confirmed => "ok"
      :refused(reason) => "error {reason.name}"
      :unconfirmed => "error try_again"
    }
    :list_contacts(relation) => {
      // The hub can be behind the store, if the cleanup of a stopped save was itself stopped.
      contacts = saving.refresh_contacts(login.name)
      var reply = "ok"
      for name in contacts.with_relation(relation) { reply.add(" {name}") }
      reply
    }
    :list_missing => {
      missing = shared_state.read(Live, live => live.missing(login)) else return "error unpublished"
      var reply = "ok"
      for (name, absence) in missing { reply.add(" {name}={absence.name}") }
      reply
    }
  }
}
