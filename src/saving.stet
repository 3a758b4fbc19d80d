// How a change of contacts is saved, and how the hub's copy is kept in step with the store.
//
// A change waits for its player's turn, is written by `saved`, and is then given to the hub. The
// hub gets it even if the connection is replaced or stopped on the way.
import error
import shared_state
import server/slots
import ./contacts { Action, Contacts, Refusal }
import ./hub { Live, Login }
import ./names { Name }
import ./saved

pub type Outcome =
  | confirmed
  | refused(Refusal)
  | unconfirmed  // It may still have been saved.

// A connection may be replaced while it saves a change, and the store saves two that overlap in
// either order. So a player's changes take turns, or an old `unblock` could undo a new `block`.
pub fn save_in_turn(login: Login, action: Action, other: Name) -> Outcome {
  claim before saved.change_contact(player, _, _) {
    player == login.name and last hub.check_current(login) returned _
  }

  outcome = slots.run_when_free(
    turn_of(login.name),
    () => if hub.is_current(login) { 1 } else { none },  // With none, it stops waiting.
    forever,
    () => {
      hub.check_current(login)
      unfinished = UnfinishedSave { player: login.name }
      finished = save_and_refresh(login.name, action, other)
      unfinished.cancel_cleanup()
      finished
    },
  )

  if outcome is none { hub.check_current(login) }
  outcome else :unconfirmed
}

// Returns once any change that the player has begun to save is finished.
pub fn wait_until_finished(player: Name) {
  _ = slots.run_when_free(turn_of(player), () => 1, forever, () => {})
}

fn turn_of(player: Name) -> Text { "contacts of {player}" }

fn save_and_refresh(player: Name, action: Action, other: Name) -> Outcome {
  claim if result is :confirmed { saved.change_contact(player, action, other) returned _ }

  // Unless the change was refused, the hub is brought up to date afterward, even if the store
  // failed.
  claim after saved.change_contact returned _ { refresh_contacts(player) returned _ }
  claim after saved.change_contact failed error.Error(_) { refresh_contacts(player) returned _ }

  var outcome = Outcome.confirmed
  saved.change_contact(player, action, other) catch e {
    match e {
      Refusal(reason) => return :refused(reason)
      error.Error(failure) => {
        Log.line("can't save a change of contacts: {failure}")
        outcome = :unconfirmed
      }
    }
  }

  _ = refresh_contacts(player)
  outcome
}

// If a connection is stopped as it saves, the store finishes without it, and the hub has to follow.
unique type UnfinishedSave { player: Name } cleanup follow_stopped_save(player)

fn follow_stopped_save(player: Name) {
  saved.wait_for_earlier_changes() catch e { Log.line("can't save a change of contacts: {e}") }
  _ = refresh_contacts(player)
}

// ## Giving the hub what's saved

// Gives the hub a player's saved contacts, and returns them.
pub fn refresh_contacts(player: Name) -> Frozen<Contacts> {
  claim hub.Hub.set_contacts called
  claim before hub.Hub.set_contacts(_, _, name, given) {
    name == player and is_as_saved(player, given.value)
  }

  without_waiting(() => {
    contacts = Frozen.of(saved.contacts_of(player))
    shared_state.change(Live, (live, tx) => live.set_contacts(edit tx, player, contacts))
    contacts
  })
}

pub fn sign_in_with_contacts(player: Name) -> Login {
  claim result.name == player
  claim before hub.Hub.sign_in(_, _, name, given) {
    name == player and is_as_saved(player, given.value)
  }

  without_waiting(() => {
    contacts = Frozen.of(saved.contacts_of(player))
    shared_state.change(Live, (live, tx) => live.sign_in(edit tx, player, contacts))
  })
}

// The hub is given saved contacts inside this, so that it never gets older ones after newer ones.
fn without_waiting<T>(work: nonblocking fn() -> T) -> T { work() }

spec fn is_as_saved(player: Name, contacts: Contacts) -> Bool {
  last saved.contacts_of(player) returned found and identical(found, contacts)
}
