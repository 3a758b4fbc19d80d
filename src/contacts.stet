// One player's friends and blocks, and the rules for changing them.
import ./names { Name }

pub const max_friends = 1000
pub const max_blocks = 1000

// What a player has said about another. It's never both, so a block also ends a friendship.
pub type Relation = friend | blocked

pub type Action = friend | unfriend | block | unblock

// The client is told the case's name. None of these depends on the other player.
pub type Refusal = yourself | blocked_by_you | too_many

pub data Contacts { relations: Map<Name, Relation> = Map() }

pub fn Contacts.has_friend(self, other: Name) -> Bool { @relations.get(other) is some(:friend) }

pub fn Contacts.has_blocked(self, other: Name) -> Bool { @relations.get(other) is some(:blocked) }

pub fn Contacts.with_relation(self, wanted: Relation) -> List<Name> {
  claim every name: Name { result.has(name) == (@relations.get(name) == wanted) }

  @relations.filter_map((name, relation) => if relation == wanted { name } else { none })
}

fn Contacts.check_room(self, other: Name, wanted: Relation, limit: Int) {
  if @relations.get(other) == wanted { return }
  if @relations.count((_, relation) => relation == wanted) >= limit { fail Refusal.too_many }
}

// Returns what `other` is to this player after the action.
pub fn Contacts.relation_after(self, action: Action, other: Name) -> Relation? {
  // Only `unblock` lifts a block.
  claim if succeeds and @has_blocked(other) and action is not :unblock { result == some(:blocked) }
  claim if succeeds and action is :block { result == some(:blocked) }

  // Only `friend` makes a friend.
  claim if succeeds and result == some(:friend) { action is :friend or @has_friend(other) }

  // A player can always take a word back, and can block until they have too many blocks.
  claim if action is :unfriend | :unblock { succeeds }
  claim if action is :block and fails {
    not @has_blocked(other) and @relations.count((_, relation) => relation == :blocked) >= 1000
  }

  match action {
    :friend => {
      // A client that sends its friends again at each sign-in mustn't undo a block by doing so.
      if @has_blocked(other) { fail Refusal.blocked_by_you }
      @check_room(other, :friend, max_friends)
      :friend
    }
    :block => {
      @check_room(other, :blocked, max_blocks)
      :blocked
    }
    :unfriend => if @has_blocked(other) { :blocked } else { none }
    :unblock => if @has_friend(other) { :friend } else { none }
  }
}
