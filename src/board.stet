// What one connection has been told about each friend, so that it's only told of changes.
import ./joining { Answer }
import ./names { Name }

pub type Board { shown: Map<Name, Answer> = Map() }

pub fn Board.new() -> Board { Board {} }

// Records the latest answer about a player, which is none if they're no longer a friend. Returns
// the answer to send, if there is one.
pub fn Board.update(edit self, name: Name, latest: Answer?) -> Answer? {
  // An answer is sent exactly when it differs from the one before.
  claim result == if (old @shown).get(name) == latest { none } else { latest }
  claim @shown.get(name) == latest
  claim every other: Name {
    other == name or @shown.get(other) == (old @shown).get(other)
  }

  if @shown.get(name) == latest { return none }
  match latest {
    some(answer) => @shown[name] = answer
    none => _ = @shown.swap_remove(name)
  }

  latest
}
