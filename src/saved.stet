// What outlasts a restart: everyone's friends and blocks.
import server/rules
import server/saved_state
import server/store
import ./contacts { Action, Contacts, Refusal, Relation }
import ./names { Name }

// A key is the player who spoke, and then the player whom they spoke of.
pub type State { relations: store.Table<(Name, Name), Relation> = store.Table() }

pub State is store.Tables

pub State is saved_state.Stored {
  // These can't see the request, so `change_contact` claims that only an `unblock` lifts a block.
  fn rules(before: State, after: State, edit tx: saved_state.Tx) {
    relations = after.relations

    is_never_befriended = relations.all_changes(before.relations, (_, was, now) => {
      was != some(:blocked) or now != some(:friend)
    })

    kept_never_befriended =
      tx.keeps_rule("a block never turns into a friendship", is_never_befriended)
    proved require kept_never_befriended

    is_lifted_alone = relations.all_changes(before.relations, (lifted, was, _) => {
      was != some(:blocked) or relations.all_changes(before.relations, (key, _, _) => key == lifted)
    })

    kept_lifted_alone =
      tx.keeps_rule("a change that lifts a block does nothing else", is_lifted_alone)
    proved require kept_lifted_alone
  }
}

pub const database = saved_state.Database<State>.new()

fn State.contacts_of(self, player: Name) -> Contacts {
  claim every other: Name {
    result.relations.get(other) == @relations.row((player, other))
  }

  var found = Contacts {}
  for row in @relations.all().under(player) {
    invariant every key: (Name, Name) {
      if _rest.rows_left().get(key) is some(relation) {
        key.0 == player and @relations.row(key) == relation
      }
    }

    invariant every other: Name {
      is_to_come = _rest.rows_left().has((player, other))
      found.relations.get(other) == if is_to_come { none } else { @relations.row((player, other)) }
    }

    found.relations[row.key().1] = row.value()
  }

  found
}

// Returns what's safely on disk.
pub fn contacts_of(player: Name) -> Contacts {
  claim any saved_state.Database<State>.state(_) returned state {
    every other: Name {
      result.relations.get(other) == state.relations.row((player, other))
    }
  }

  database.state().contacts_of(player)
}

spec fn is_just_this_change(
  before: State,
  after: State,
  key: (Name, Name),
  action: Action,
) -> Bool {
  was = before.relations.row(key)
  now = after.relations.row(key)

  // **Blocks last.** A block is saved, and only its own player's `unblock` removes it.
  is_blocked = action is :block or (was == some(:blocked) and action is not :unblock)
  is_friend = action is :friend or (was == some(:friend) and action is :unblock)
  (now == some(:blocked)) == is_blocked
    and (now == some(:friend)) == is_friend
    and every other: (Name, Name) {
      other == key or after.relations.row(other) == before.relations.row(other)
    }
}

// Returns once the change is on disk. If the store fails, it may or may not have been saved.
pub fn change_contact(player: Name, action: Action, other: Name) {
  claim if succeeds { saved_state.Database.change returned _ }

  if other == player { fail Refusal.yourself }
  database.change(rules.no_caller(), (state, tx) => {
    claim if succeeds {
      is_just_this_change(old state, state, (player, other), action)
    }

    // The edits aren't discarded.
    claim if tx.saves_nothing() { (old tx).saves_nothing() }

    // These two protect the player, so they may use the store's reserve.
    claim if action is :block | :unfriend { saved_state.Tx.allow_when_full called }

    if action is :block | :unfriend { tx.allow_when_full() }
    match state.contacts_of(player).relation_after(action, other) {
      some(relation) => state.relations.put((player, other), relation)
      none => state.relations.remove((player, other))
    }
  })
}

// Returns once each change that has begun is on disk, or has failed.
pub fn wait_for_earlier_changes() {
  database.change(rules.no_caller(), (state, _) => {
    claim identical(state, old state)
  })
}
