# Reviews

## 2027-01-08, of 6efbcc7
One bug was found. Everything below was seen on the built broker, over TCP.

### Bug: a player can find out which of two companions blocked the other
Ann, Bo and Cy are each other's friends, and have published `party= mode=squad version=1 maps=dust
privacy=open`. Bo and Cy each send `join ann`. Then one of those two blocks the other. Ann sends:

| Ann sends | Reply if Cy blocked Bo | Reply if Bo blocked Cy, or neither did |
|-|-|-|
| `missing` | `ok` | `ok` |
| `block bo` | `ok` | `ok` |
| `remove cy` | `ok` | `ok` |
| `missing` | **`ok bo=elsewhere`** | **`ok`** |

**The right answer** is the same lines for Ann, whichever of the two made the block. SPEC.md says "A
displayed reason never reveals who blocked whom", and rule 4 in NOTES.md says so too.

**What it did** tells her that Cy blocked Bo. She needs no help, has no part in that block, and
picks the moment herself, so it's more than a guess. The limits in README.md and NOTES.md don't
cover it. They're about others guessing the *sender's* block, and here she learns someone else's.

It also shows in these ways:
- In a party of four, she removes the fourth first. She needn't be Bo's or Cy's friend, and the
  last reply is then `ok bo=offline` against `ok`.
- Without `missing`, she follows `remove cy` with `unblock bo` and `friend bo`. She gets
  `notice bo unavailable` if Cy blocked Bo, and `notice bo together` if not.
- She sends `leave` in place of `remove cy`, and publishes `party=bo,cy`. Her `missing` gets
  `ok cy=elsewhere` if Cy blocked Bo, and `ok bo=elsewhere cy=elsewhere` if not.

### For the owner to decide
README.md or NOTES.md names each of these, so none counts as a bug, but each could hurt a player.
1. **A friend's friend who wanders off is called `offline`.** Ann and Cy aren't friends, and both
   join Bo. Cy publishes `party=`. Bo's `missing` gets `ok cy=elsewhere`, and Ann's `ok cy=offline`.
   The ticket asks for `elsewhere`, and such companions are its reason for `missing`.
2. **A skip shows the sender's block to others.** Ann, Bo and Cy are a party, Cy has blocked Bo, and
   Ann leaves. Cy's `missing` gets `ok bo=elsewhere` if Ann blocked Bo, and `ok` if Bo blocked Ann.
   When Ann leaves a party of two, an outside friend gets `notice bo joinable` only if the block was
   Bo's. The owner has accepted the second, and the first is an open question.
3. **A stranger can be found by blocking them.** Cy is in Bo's party, and hasn't made Ann his
   friend. Her `block cy` gets `notice bo unavailable`, and `unblock cy` gets `notice bo joinable`.
   Other names get no notice. So she can check, unseen and at will, whether he's playing with Bo.
4. **Someone whom I've blocked can throw me out.** Ann blocks Bo in a party of three. His
   `remove ann` gets `ok`, and she's alone. And a player who is removed can `join` again at once.
5. **Going invisible waits behind other requests.** Bo publishes, and then sends 200 `friend`
   requests and `privacy=invisible`. His friends saw him for 30 more seconds.
6. **Players can fill the memory, and lock out others.** With `STET_MEMORY=16M`, 222 players with
   full lists were enough for later ones to be dropped as they saved. With more, a sign-in got
   `bye busy`, and a player with full lists was reset at `hello` with no line, even after a restart.
   He then can't sign in to shorten them.

### Also tried, with nothing wrong
- 39,000 random requests by five players, with every line compared to a new model of the documented
  rules. 24 players joining, leaving and asking `missing` at once.
- Odd lines: blank, CR LF, not UTF-8, cut short, and either side of 32 KB. Odd files of tokens.
- A silent client that keeps getting notices, lines split around notices, and a flood followed by a
  disconnect.
- A kill and a restart, a second broker on the same data, and data reached through a link. With a
  damaged, shortened or missing journal, the broker refuses to start.
- 1,000 friends and 1,000 blocks, and 256 mutual friends in parties of 8 with 240 maps each.

## 2027-01-08, of e520ca9
No new bug was found. This review looked where the one above didn't: at the other gaps that
NOTES.md names, a failing disk, restarts while busy, long runs and heavy load. The code is the same,
so the bug above is still open. Everything below was seen on the built broker, over TCP.

### For the owner to decide
README.md or NOTES.md allows each of these, so none counts as a bug, but each could hurt a player.
Unless it says otherwise, the players start as in the bug above.
1. **A `closed` player can be put in a party with strangers.** Cy is only Bo's friend. Bo joins Ann,
   and she publishes `party=* privacy=closed`. Cy's `join bo` gets `error unavailable`, but Bo's
   `join cy` gets `ok`, and Ann gets `party ann,bo,cy squad`.
2. **Blocks that are sent just before quitting can be dropped.** Ann sends `block bo`, `block cy`
   and `block di` together, and closes her connection without waiting for the replies. At her next
   sign-in, `blocks` gets `ok bo cy`. A single `block` was always kept.
3. **A player can tell that two companions have a block between them.** Bo and Cy join Ann, and Bo
   blocks Cy. Ann gets `notice di unavailable` while her `missing` gets `ok`, and `remove cy` gets
   her `notice di joinable`. If Bo goes `closed` instead, she gets neither notice. Unless Di changed
   something at just those moments, it's a block. It doesn't show which of them made it.
4. **Coming back can show that a player was only invisible.** Bo and Cy join Ann, Bo goes invisible,
   and Cy leaves. Bo then publishes `party=* privacy=open`, and Ann gets `notice bo together`. Had he
   disconnected, he'd never have been told the new list, and both `party=*` and his old list give
   her `notice bo unavailable`.
5. **Timing shows an invisible companion who has many friends.** Ann and Bo are a party, and Bo has
   1,000 friends. On loopback, 30 of her `publish party=*` each took 1.0 to 1.4 ms while he was
   invisible, and 0.2 to 0.4 ms while he was offline. With 50 friends, no difference showed.
6. **Players are turned away with memory to spare.** The broker takes one connection for each MB of
   `STET_MEMORY`, which README.md doesn't say. With `1G`, the 1,025th player got `bye busy` while it
   was using 27 MB. So did a player who was signing in to replace their own connection.

### Also tried, with nothing wrong
- 300 pairs of random histories that differ only in which of Bo and Cy blocked the other, and in
  which those two only publish and join. The other three players got the same lines. When they could
  also block, one pair differed, by the skip in the bug above.
- 70 kills and shutdowns while 30 players saved a million changes. No confirmed change was lost.
- A disk that refuses writes and then recovers, and data that's deleted or replaced while in use.
  Changes got `error try_again`, and none got a false `ok`.
- 440,000 connections that save, publish and are reset, with `STET_MEMORY=48M`. Memory stayed at
  13 MB, and the data under 6 MB. With every slot taken, nobody who left was still shown as online.
- 992 mutual friends in parties of 4, 8 and 16, arriving at once or over a minute, and leaving at
  once. Nobody was dropped, though replies took up to 12 seconds at the peak.
- A watcher whose 999 friends each change five times a second, reading quickly or slowly. Its own
  requests still got their turn. One that froze with notices unread went offline after 78 seconds.
- A line that's trickled or left unfinished while notices arrive, a half-closed connection, and a
  broker that's paused for 70 seconds.
- A million tokens, Unicode spaces and control characters in versions and maps, and odd party lists.
