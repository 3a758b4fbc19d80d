// What one connection has been told about each friend, so that it's only told of changes.
import ./joining { Answer }
import ./names { Name, is_in_name_order }

pub type Board { shown: Map<Name, Answer> = Map() }

pub fn Board.new() -> Board { Board {} }

pub spec fn Board.told(self, name: Name) -> Answer? { @shown.get(name) }

// Records the latest answer about a player, which is none if they're no longer a friend. Returns
// the answer to send, if there is one.
fn Board.update(edit self, name: Name, latest: Answer?) -> Answer? {
  // An answer is sent exactly when it differs from the one before.
  claim result == if (old @shown).get(name) == latest { none } else { latest }
  claim @shown.get(name) == latest
  claim every other: Name {
    other == name or @shown.get(other) == (old @shown).get(other)
  }

  if @shown.get(name) == latest { return none }
  match latest {
    some(answer) => @shown[name] = answer
    none => _ = @shown.swap_remove(name)
  }

  latest
}

// Records the hub's news, and returns the notices to send.
pub fn Board.catch_up(edit self, news: [(Name, Answer?)]) -> List<(Name, Answer)> {
  claim if is_in_name_order(news) { @has_caught_up(old self, news, result) }

  var notices = List<(Name, Answer)>()
  for (name, latest) in news {
    if @update(name, latest) is some(answer) { notices.push((name, answer)) }
  }

  notices
}

pub spec fn Board.has_caught_up(
  self,
  was: Board,
  news: [(Name, Answer?)],
  notices: [(Name, Answer)],
) -> Bool {
  has_the_news = every (name, latest) in news { @told(name) == latest }
  keeps_the_rest = every name: Name {
    @told(name) == was.told(name) or any (listed, _) in news { listed == name }
  }

  sends_only_changes = every (name, answer) in notices {
    @told(name) == answer and was.told(name) != answer
  }

  sends_each_change = every name: Name {
    if @told(name) is some(answer) and was.told(name) != answer { notices.has((name, answer)) }
  }

  has_the_news
    and keeps_the_rest
    and sends_only_changes
    and sends_each_change
    and is_in_name_order(notices)
}
