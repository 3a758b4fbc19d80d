# Notes

## Rules that must always hold
1. If a party is shown to me as joinable, my whole party fits in it, and we can all play together.
   We have one version and a map that everyone owns, and nobody on either side has blocked anyone
   else.
2. No place is given twice. However many ask at once, a join only makes a party that meets rule 1.
   It moves all of us or none of us, and nobody is ever given an answer about a half-moved party.
3. While I'm invisible, everyone else gets exactly the replies, notices and `party` lines that
   they'd get if I were offline.
4. No reply, notice or `party` line says who blocked whom. A block looks like a closed party, or, if
   my own friend blocked me, as if they had gone offline. While it lasts, everyone but the two
   concerned gets the same lines, whichever of the two made it.
5. A player whom I've blocked is never told of a change to the party that only I could have made.
6. Only players whom I've made my friends can see me on their lists.
7. A block that was confirmed lasts until I lift it, through reconnects and crashes.
8. I get a notice when a friend's answer changes, and at no other time.
9. While `missing` names anyone, none of my friends is `joinable` for me. Asking changes nothing,
   and nobody else gets a line because I asked.
10. A player who has been silent for a minute goes offline, whatever they're being sent.

## Other rules
### Parties
- While one of my own companions is offline, invisible or lists another party, every other party
  that I can see is `unavailable` to me.
- Two parties needn't have the same mode, and the hosts keep theirs after a join.
- Whether a companion is skipped is judged separately for each, on the party as it was just before
  the request. The third member may be the one who's being removed.
- A companion who has a block with me can still remove me. If I'm skipped, I get no `party` line,
  and the others take me off their lists.
- A player who was removed may join again at once, unless privacy or a block keeps them out.
- A player stays on their companions' lists when they go offline, go invisible or are blocked.
- A `party` line names every member in order of name, whether or not they're the reader's friend.
- `party=*` keeps the party that the player has when the `publish` is carried out, after any wait
  for its turn. It doesn't keep the mode, so it can replace one that a join gave them.

### Missing companions
- A companion can be `elsewhere` without my having made them my friend. One who hasn't made me
  theirs can't be, even if their list has me on it.
- My own privacy and blocks make no difference to my reply. So it can be just `ok` while a block
  between two of us keeps every other party `unavailable`.
- Any notices and `party` line that I'm due come before the reply, so that the two agree (rule 9).

### Notices
- Being invisible doesn't stop a player's own notices.
- After `unfriend` or `block`, I get no more notices about that player, and no last one.
- The notices that a request causes for its sender follow its reply. Those sent together are in
  order of name.
- A client that falls behind gets only the latest answer about each friend. If it was moved, it gets
  one `party` line, even if its party is by then back as it was, or it has since published another.

### Friends and blocks
- Nobody is told that they've been made a friend, or blocked. Any valid name is accepted for either,
  whether or not there's such a player.
- `friend` is refused for someone I've blocked, and `unblock` doesn't restore the friendship.
- `block` and `unfriend` may use space that the store keeps in reserve, so they still work once it
  has no room for another `friend`. `unfriend` and `unblock` never get `error too_many`.
- A change that got no reply counts if it was saved.
- A connection does nothing else while it saves a change. It gets no notices or `party` lines, and a
  later request or a disconnect isn't seen until the save ends, or the player signs in again.
- Presence and parties aren't saved. After a restart, clients sign in and publish again.

### How far secrets are kept
- Players who compare notes, or who try different companions, can guess that there's a block.
- Whether a companion is skipped can depend on the third member's blocks, so a skip can hint at
  those too.
- If I block a stranger and my friend's party turns `unavailable`, I learn that they're in it.
- A companion who isn't my friend still shows whether they're visible, through my party's answers
  and `missing`. That needs them to list the same party as I do.
- Invisibility counts from the `ok` of its `publish`. It covers the lines that are sent, and not
  their timing. A change takes a little longer when an invisible player has to be told of it.
- The machine's other users can't read the saved files.

### Connections
- A line may end in CR LF, and have any spaces or tabs around its words. Commands are in lower case.
- A `publish` that can't be accepted ends the connection, so that the old presence isn't left up.
- A replaced connection's waiting requests are dropped. A change of contacts that it had begun to
  save is finished before any on the new connection. It then has a second to send what's left.
- The minute of silence starts at sign-in, and a request that's refused starts it again too. Part of
  a line doesn't. Nor does a request that hasn't been read, because its client is too far behind
  with what it's being sent.

### Limits
- A name is 1 to 32 lower-case letters, digits, dots, dashes or underscores. The broker won't start
  if the file of tokens has any other.
- A player may have 1,000 friends and 1,000 blocks, and 256 maps. A map or a version is 1 to 64
  bytes. A party has at most 16 members, and a mode 1 to 16 places.
- The first line may be 1 KB, and has to begin within 10 seconds. Later ones may be 32 KB. No line
  may take more than 30 seconds to arrive.
- A player may send `publish`, `join`, `leave` or `remove`, or change a contact after publishing, 50
  times in all at once and then 5 times a second, counting any that are refused. Other requests are
  allowed 2,500 at once and then 100 a second. Any more are delayed.
- A player may sign in 20 times at once, and then twice a second. Any more get `bye try_later`,
  and leave the player's earlier connection alone.
- When memory is short, a player may be turned away or dropped, and then goes offline.
- Once saved contacts fill 70% of the memory limit, every sign-in gets `bye busy`, even one to
  remove contacts, until the operator raises `STET_MEMORY`.
