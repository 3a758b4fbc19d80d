# Notes

## Open questions
None.

## Rules that must always hold
1. If a party is shown to me as joinable, my whole party fits in it, and we can all play together:
   one version, and a map that everyone owns.
2. I'm never pointed at a party where anyone, on either side, has blocked anyone else.
3. While I'm invisible, everyone else is told exactly what they'd be told if I were offline.
4. Nothing that I'm shown says who blocked whom. A block looks like a closed party, or, if my
   own friend blocked me, as if they had gone offline.
5. I get a notice when a friend's answer changes, and at no other time.
6. Only players whom I've made my friends can see me on their lists.
7. A block that was confirmed lasts until I lift it, through reconnects and crashes.
8. No place is given twice. However many ask at once, a join never overfills a party, or brings
   together players who can't play together or of whom one has blocked another.
9. A join moves all of us or none of us, and nobody is ever given an answer about a half-moved
   party.
10. No reply to `join`, `leave` or `remove`, and no `party` line, tells an invisible player from an
    offline one, or says who blocked whom. Nor do the notices that follow a `leave` or a `remove`
    tell an invisible member from an offline one.
11. A player whom I've blocked is never told of a change to the party that only I could have made.
12. Asking who is `missing` changes nothing, and nobody else gets a line because I asked.
13. While `missing` names anyone, none of my friends is `joinable` for me.
14. While a block lasts, everyone but the two concerned gets the same lines, whichever of the two
    made it.
15. A player who has been silent for a minute goes offline, whatever they're being sent.

## Other rules
### Parties
- A party counts only when all of its members are visible and give the same list. While one is
  invisible or offline, it's `unavailable`, and so is every party that its visible members look at.
- A block between any two members of the party that a join would make counts, even if they're
  already companions.
- Two parties needn't have the same mode. Newcomers take the mode of the friend who was named, and
  the hosts keep theirs.
- `join` gets `ok` exactly when the sender's answer for that friend is `joinable`. Their companions
  aren't asked, whatever their privacy.
- `leave` and `remove` affect those on the sender's list who are signed in and list the same party,
  visible or not, apart from any who are skipped, as README.md says. Each companion is judged
  separately, on the party as it was just before the request. The third member may be the one who's
  being removed.
- A skipped companion keeps their list, and gets no `party` line.
- A companion who has a block with me can still remove me. If I'm skipped, I keep my list, and the
  others take me off theirs.
- A player who was removed may join again at once, unless privacy or a block keeps them out.
- Going offline, going invisible and blocking take nobody off a list.
- A `party` line names every member, whether or not they're the reader's friend.
- A client that falls behind gets one `party` line, even if its party is by then back as it was, or
  it has since published another.
- `party=*` keeps the party that the player has when the `publish` is carried out, after any wait
  for its turn. It doesn't keep the mode, so it can replace one that a join gave them.

### Missing companions
- `missing` gives `offline` for a companion who is invisible (rule 3) or has blocked me (rule 4),
  whatever party they list, and whether or not we were friends.
- `elsewhere` needs them to have made me their friend (rule 6), even if their list has me on it. I
  needn't have made them mine.
- My own privacy and blocks make no difference to my reply. So it can be just `ok` while a block
  between two of us keeps every other party `unavailable`.
- Any notices and `party` line that I'm due come before the reply, so that the two agree (rule 13).

### How far secrets are kept
- No notice sets a block apart from a privacy choice. But players who compare notes, or who try
  different companions, can guess that there is one.
- Whether a companion is skipped can depend on the third member's blocks, so a skip can hint at
  those too.
- If I block a stranger and my friend's party turns `unavailable`, I learn that they're in it.
- Invisibility covers the lines that are sent, and not their timing. A change takes a little longer
  when an invisible player has to be told of it.
- Invisibility counts from the `ok` of its `publish`.

### Limits and the rest
- A name is 1 to 32 lower-case letters, digits, dots, dashes or underscores. The broker won't start
  if the file of tokens has any other.
- A player may have 1,000 friends and 1,000 blocks, and 256 maps. A map or a version is 1 to 64
  bytes. A party has at most 16 members, and a mode 1 to 16 places.
- The first line may be 1 KB, and has to begin within 10 seconds. Later ones may be 32 KB. No line
  may take more than 30 seconds to arrive.
- The minute of silence starts at sign-in, and again as each request is carried out or refused. Part
  of a line doesn't start it again. Nor does a request that hasn't been read, because its client is
  too far behind with what it's being sent.
- A `publish` that can't be accepted ends the connection, so that the old presence isn't left up.
- Nobody is told that they've been made a friend, or blocked. Any valid name is accepted for either,
  whether or not there's such a player.
- `friend` is refused for someone you've blocked, and `unblock` doesn't restore the friendship.
- A replaced connection's waiting requests are dropped. A change of contacts that it had begun to
  save is finished before any on the new connection. It then has a second to send what's left.
- A change of contacts that got no reply may or may not have been saved. If it was, it counts.
- After `unfriend` or `block`, you get no more notices about that player, and no last one.
- A companion who isn't your friend still shows whether they're visible, through your party's
  answers and `missing`. That needs them to list the same party as you.
- An invisible player gets notices as usual.
- The notices that a request causes for its sender follow its reply. Those sent together are in
  order of name.
- A client that falls behind gets only the latest answer about each friend.
- A player may send `publish`, `join`, `leave` or `remove`, or change a contact after publishing, 50
  times in all at once and then 5 times a second, counting any that are refused. Other requests are
  allowed 2,500 at once and then 100 a second. Any more are delayed.
- A player may sign in 20 times at once, and then twice a second. Any more get `bye try_later`,
  and leave the player's earlier connection alone.
- When memory is short, a player may be turned away or dropped, and then goes offline.
- Once saved contacts fill 70% of the memory limit, every sign-in gets `bye busy`, even one to remove
  contacts, until the operator raises `STET_MEMORY`.
- A connection does nothing else while it saves a contact. It gets no notices or `party` lines, and a
  later request or a disconnect isn't seen until the save ends, or the player signs in again.
- Presence and parties aren't saved. After a restart, clients sign in and publish again.
