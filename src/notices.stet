// Turns the hub's news into a connection's notices.
part proofs/in_step/notices, proofs/hidden_player/notices, proofs/block_direction/notices

import shared_state { Tx }
import ./board { Board }
import ./contacts { Contacts }
import ./hub { Hub, Live, Login }
import ./joining { Answer }
import ./names { Name, is_in_name_order }

// Returns the lines that are due.
pub fn take_text(login: Login, edit shown: Board) -> Text {
  // For notices, it takes the same two steps as `take_notices` in proofs/in_step/notices.stet.
  claim before Hub.take_news(_, asked) { asked == login }
  claim before Board.catch_up(_, given) { last Hub.take_news returned taken and taken == given }
  claim if succeeds { Board.catch_up.calls.size == 1 }

  claim before Hub.take_party(_, asked) { asked == login }

  // These are taken together, so that a move's notices can't come before its party line.
  (moved, news) =
    shared_state.change(Live, (live, _) => (live.take_party(login), live.take_news(login)))
  var text = ""
  if moved is some(now) { text.add("party {now.party.join(",")} {now.mode.name}\n") }
  for (name, answer) in shown.catch_up(news) { text.add("notice {name} {answer.name}\n") }
  text
}
