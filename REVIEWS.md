# Reviews

## 2027-01-08, of 6efbcc7
One bug was found. Everything below was seen on the built broker, over TCP.

### Bug: a player can find out which of two companions blocked the other
Ann, Bo and Cy are each other's friends, and have published `party= mode=squad version=1 maps=dust
privacy=open`. Bo and Cy each send `join ann`. Then one of those two blocks the other. Ann sends:

| Ann sends | Reply if Cy blocked Bo | Reply if Bo blocked Cy, or neither did |
|-|-|-|
| `missing` | `ok` | `ok` |
| `block bo` | `ok` | `ok` |
| `remove cy` | `ok` | `ok` |
| `missing` | **`ok bo=elsewhere`** | **`ok`** |

**The right answer** is the same lines for Ann, whichever of the two made the block. SPEC.md says "A
displayed reason never reveals who blocked whom", and rule 4 in NOTES.md says so too.

**What it did** tells her that Cy blocked Bo. She needs no help, has no part in that block, and
picks the moment herself, so it's more than a guess. The limits in README.md and NOTES.md don't
cover it. They're about others guessing the *sender's* block, and here she learns someone else's.

It also shows in these ways:
- In a party of four, she removes the fourth first. She needn't be Bo's or Cy's friend, and the
  last reply is then `ok bo=offline` against `ok`.
- Without `missing`, she follows `remove cy` with `unblock bo` and `friend bo`. She gets
  `notice bo unavailable` if Cy blocked Bo, and `notice bo together` if not.
- She sends `leave` in place of `remove cy`, and publishes `party=bo,cy`. Her `missing` gets
  `ok cy=elsewhere` if Cy blocked Bo, and `ok bo=elsewhere cy=elsewhere` if not.

### For the owner to decide
README.md or NOTES.md names each of these, so none counts as a bug, but each could hurt a player.
1. **A friend's friend who wanders off is called `offline`.** Ann and Cy aren't friends, and both
   join Bo. Cy publishes `party=`. Bo's `missing` gets `ok cy=elsewhere`, and Ann's `ok cy=offline`.
   The ticket asks for `elsewhere`, and such companions are its reason for `missing`.
2. **A skip shows the sender's block to others.** Ann, Bo and Cy are a party, Cy has blocked Bo, and
   Ann leaves. Cy's `missing` gets `ok bo=elsewhere` if Ann blocked Bo, and `ok` if Bo blocked Ann.
   When Ann leaves a party of two, an outside friend gets `notice bo joinable` only if the block was
   Bo's. The owner has accepted the second, and the first is an open question.
3. **A stranger can be found by blocking them.** Cy is in Bo's party, and hasn't made Ann his
   friend. Her `block cy` gets `notice bo unavailable`, and `unblock cy` gets `notice bo joinable`.
   Other names get no notice. So she can check, unseen and at will, whether he's playing with Bo.
4. **Someone whom I've blocked can throw me out.** Ann blocks Bo in a party of three. His
   `remove ann` gets `ok`, and she's alone. And a player who is removed can `join` again at once.
5. **Going invisible waits behind other requests.** Bo publishes, and then sends 200 `friend`
   requests and `privacy=invisible`. His friends saw him for 30 more seconds.
6. **Players can fill the memory, and lock out others.** With `STET_MEMORY=16M`, 222 players with
   full lists were enough for later ones to be dropped as they saved. With more, a sign-in got
   `bye busy`, and a player with full lists was reset at `hello` with no line, even after a restart.
   He then can't sign in to shorten them.

### Also tried, with nothing wrong
- 39,000 random requests by five players, with every line compared to a new model of the documented
  rules. 24 players joining, leaving and asking `missing` at once.
- Odd lines: blank, CR LF, not UTF-8, cut short, and either side of 32 KB. Odd files of tokens.
- A silent client that keeps getting notices, lines split around notices, and a flood followed by a
  disconnect.
- A kill and a restart, a second broker on the same data, and data reached through a link. With a
  damaged, shortened or missing journal, the broker refuses to start.
- 1,000 friends and 1,000 blocks, and 256 mutual friends in parties of 8 with 240 maps each.
