// Why a connection keeps in step with the hub, so that it's told each change and nothing else.
part of notices

// Each answer that the watcher was last told is either true or marked stale.
spec fn is_in_step(live: Hub, login: Login, shown: Board) -> Bool {
  live.is_current(login) and every friend: Name {
    live.is_stale(login.name, friend) or shown.told(friend) == live.true_answer(login.name, friend)
  }
}

pub fn starts_in_step(
  edit live: Hub,
  edit tx: Tx,
  name: Name,
  contacts: Frozen<Contacts>,
) -> ProofOnly<Bool> {
  claim result

  login = live.sign_in(edit tx, name, contacts)
  proof_only(is_in_step(live, login, Board()))
}

// Every method of Hub meets the second condition, apart from this watcher's own `take_news`.
pub proof fn stays_in_step(before: Hub, after: Hub, login: Login, shown: Board) {
  require is_in_step(before, login, shown) and after.is_current(login)
  require after.marks_changes_since(before, login.name)
  claim is_in_step(after, login, shown)
}

// **Notices.** A watcher gets one for each friend whose true answer isn't what they were last told,
// and no others. They then know every true answer.
pub fn take_notices(edit live: Hub, login: Login, edit shown: Board) -> List<(Name, Answer)> {
  proved require is_in_step(live, login, shown)
  claim succeeds and is_in_name_order(result)
  claim if succeeds {
    every friend: Name {
      every answer: Answer {
        is_true = (old live).true_answer(login.name, friend) == answer
        result.has((friend, answer)) == (is_true and (old shown).told(friend) != answer)
      }
    }
  }

  claim every friend: Name { shown.told(friend) == live.true_answer(login.name, friend) }
  claim is_in_step(live, login, shown)

  shown.catch_up(live.take_news(login))
}
