// Why no notice shows whether a player is offline, is invisible or has blocked the watcher.
part of notices

// **Invisibility, and a friend's block.** Take two hubs that differ only in one player, who in each
// is offline, or invisible, or has blocked the watcher. The watcher gets the same notices from
// both, about every friend, whatever that player's party, maps and other contacts are.
pub fn notices_ignore_hidden_player(
  edit one: Hub,
  edit other: Hub,
  player: Name,
  logins: (Login, Login),
  shown: Board,
) -> ProofOnly<Bool> {
  proved require logins.0.name == logins.1.name and logins.0.name != player
  proved require is_in_step(one, logins.0, shown) and is_in_step(other, logins.1, shown)
  proved require one.differs_only_in(other, player)
  proved require one.hides(player, logins.0.name) and other.hides(player, logins.0.name)
  claim succeeds and result

  proof hub.answers_ignore_hidden_player(one, other, player, logins.0.name)
  var shown_by_one = copy shown, shown_by_other = copy shown
  from_one = take_notices(edit one, logins.0, edit shown_by_one)
  from_other = take_notices(edit other, logins.1, edit shown_by_other)
  proof same_members_sorted(from_one, from_other, (a, b) => a.0 < b.0)
  proof_only(from_one == from_other)
}
