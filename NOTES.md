# Notes

## Open questions
SPEC.md is a short brief. These are the places where it could be read another way, and what the
broker does today.

- **What if an invisible player is in a party?** Counting their maps or blocks would show that
  they're online, and ignoring them could call a party joinable when it isn't. So each member lists
  the others by name, and a party counts only when all of them are visible and give the same list.
  While one is invisible or offline, the party is `unavailable`, and so is every party that its
  visible members look at.
- **Does a block inside one of the two parties count?** Yes. "No member has blocked another" is
  read as any two members of the party that the join would make.
- **How far does "never reveals" go?** No notice sets a block apart from a privacy choice. But
  players who compare notes, or who try different companions, can still guess that there is one,
  since a blocked party can't be shown as joinable.
- **May a block show who is in a friend's party?** Today it does. If I block a stranger and my
  friend's party turns `unavailable`, I learn that the stranger is in it. Hiding that would mean
  showing a blocked party as joinable, though a low limit on new blocks would slow the search.
- **Does invisibility have to hold against timing?** Today only the notices are the same. A change
  takes a little longer when an invisible friend has to be told of it, which shows over many tries
  on a quiet broker. The alternative is to send replies and notices on a fixed beat.
- **What if saved contacts fill the memory?** From 70% of the limit, every sign-in gets `bye busy`,
  even one to remove contacts, until the operator raises `STET_MEMORY`. The alternative is to refuse
  new contacts much sooner, or to keep them only on disk.
- **May a stalled disk hold up a player's presence?** Today a connection does nothing else while it
  saves a contact. It gets no notices, and a later `publish` or a disconnect isn't seen until the
  save ends, or the player signs in again. The alternative is to drop them after a time limit.
- **Do the two parties need the same mode?** No. Newcomers take up the mode of the party that they
  join, so a mode only says how many places there are.
- **What is shared content?** The same version for everyone, and at least one map that they all own.
- **Where do friends, blocks and identities come from?** The broker saves friends and blocks, and
  the operator gives it a file of tokens.

## Rules that must always hold
1. If a party is shown to me as joinable, my whole party fits in it, and we can all play together:
   one version, and a map that everyone owns.
2. I'm never pointed at a party where anyone, on either side, has blocked anyone else.
3. While I'm invisible, everyone else is told exactly what they'd be told if I were offline.
4. Nothing that I'm shown says who blocked whom. A block looks like a closed party, or, if my
   own friend blocked me, as if they had gone offline.
5. I get a notice when a friend's answer changes, and at no other time.
6. Only players whom I've made my friends can see me on their lists.
7. A block that was confirmed lasts until I lift it, through reconnects and crashes.

## Other rules
- A name is 1 to 32 lower-case letters, digits, dots, dashes or underscores. The broker won't start
  if the file of tokens has any other.
- A player may have 1,000 friends and 1,000 blocks, and 256 maps. A map or a version is 1 to 64
  bytes. A party has at most 16 members, and a mode 1 to 16 places.
- The first line may be 1 KB, and has to begin within 10 seconds. Later ones may be 32 KB. No line
  may take more than 30 seconds to arrive.
- A `publish` that can't be accepted ends the connection, so that the old presence isn't left up.
- Nobody is told that they've been made a friend, or blocked. Any valid name is accepted for either,
  whether or not there's such a player.
- `friend` is refused for someone you've blocked, and `unblock` doesn't restore the friendship.
- A replaced connection's waiting requests are dropped. A change of contacts that it had begun to
  save is finished before any on the new connection. It then has a second to send what's left.
- A change of contacts that got no reply may or may not have been saved. If it was, it counts.
- After `unfriend` or `block`, you get no more notices about that player, and no last one.
- A companion who isn't your friend still shows whether they're visible, through your party's
  answers. That needs them to list the same party as you.
- An invisible player gets notices as usual.
- The notices that a request causes for its sender follow its reply. Those sent together are in
  order of name.
- A client that falls behind gets only the latest answer about each friend.
- A player may publish, or change a contact after publishing, 50 times at once and then 5 times a
  second. Other requests are allowed 2,500 at once and then 100 a second. Any more are delayed.
- A player may sign in 20 times at once, and then twice a second. Any more get `bye try_later`,
  and leave the player's earlier connection alone.
- When memory is short, a player may be turned away or dropped, and then goes offline.
- Presence isn't saved. After a restart, clients sign in and publish again.
