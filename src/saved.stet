// What outlasts a restart: everyone's friends and blocks.
import server/rules
import server/saved_state
import server/store
import ./contacts { Action, Contacts, Refusal, Relation }
import ./names { Name }

// A key is the player who spoke, and then the player whom they spoke of.
pub type State { relations: store.Table<(Name, Name), Relation> = store.Table() }

pub State is store.Tables

pub State is saved_state.Stored {
  fn rules(_before: State, _after: State, edit _tx: saved_state.Tx) {}
}

pub const database = saved_state.Database<State>.new()

fn State.contacts_of(self, player: Name) -> Contacts {
  var found = Contacts {}
  for row in @relations.all().under(player) { found.relations[row.key().1] = row.value() }
  found
}

// Returns what's safely on disk.
pub fn contacts_of(player: Name) -> Contacts { database.state().contacts_of(player) }

// Returns once the change is on disk. If the store fails, it may or may not have been saved.
pub fn change_contact(player: Name, action: Action, other: Name) {
  if other == player { fail Refusal.yourself }
  database.change(rules.no_caller(), (state, tx) => {
    // These two protect the player, so they may use the store's reserve.
    if action is :block | :unfriend { tx.allow_when_full() }
    match state.contacts_of(player).relation_after(action, other) {
      some(relation) => state.relations.put((player, other), relation)
      none => state.relations.remove((player, other))
    }
  })
}
