// Why no notice shows anyone else which of two players made a block.
part of notices

// **Who blocked whom.** Take two hubs that differ only in which of two players made a block. Anyone
// else gets the same notices from both.
pub fn notices_ignore_block_direction(
  edit one: Hub,
  edit other: Hub,
  pair: (Name, Name),
  logins: (Login, Login),
  shown: Board,
) -> ProofOnly<Bool> {
  proved require logins.0.name == logins.1.name
  proved require logins.0.name != pair.0 and logins.0.name != pair.1
  proved require is_in_step(one, logins.0, shown) and is_in_step(other, logins.1, shown)
  proved require one.differs_only_in_block_direction(other, pair)
  claim succeeds and result

  proof hub.answers_ignore_block_direction(one, other, pair, logins.0.name)
  var shown_by_one = copy shown, shown_by_other = copy shown
  from_one = take_notices(edit one, logins.0, edit shown_by_one)
  from_other = take_notices(edit other, logins.1, edit shown_by_other)
  proof same_members_sorted(from_one, from_other, (a, b) => a.0 < b.0)
  proof_only(from_one == from_other)
}
