# Notes

## Open questions
SPEC.md is a short brief. These are the places where it could be read another way, and what the
broker does today.

- **What if an invisible player is in a party?** Counting their maps or blocks would show that
  they're online, and ignoring them could call a party joinable when it isn't. So each member lists
  the others by name, and a party counts only when all of them are visible and give the same list.
  While one is invisible or offline, the party is `unavailable`, and so is every party that its
  visible members look at.
- **Does a block inside one of the two parties count?** Yes. "No member has blocked another" is
  read as any two members of the party that the join would make.
- **How far does "never reveals" go?** No notice sets a block apart from a privacy choice. But
  players who compare notes, or who try different companions, can still guess that there is one,
  since a blocked party can't be shown as joinable.
- **Do the two parties need the same mode?** No. Newcomers take up the mode of the party that they
  join, so a mode only says how many places there are.
- **What is shared content?** The same version for everyone, and at least one map that they all own.
- **Where do friends, blocks and identities come from?** The broker saves friends and blocks, and
  the operator gives it a file of tokens.

## Rules that must always hold
1. If a party is shown to me as joinable, my whole party fits in it, and we can all play together:
   one version, and a map that everyone owns.
2. I'm never pointed at a party where anyone, on either side, has blocked anyone else.
3. While I'm invisible, everyone else is told exactly what they'd be told if I were offline.
4. Nothing that I'm shown says who blocked whom. A block looks like a closed party.
5. I get a notice when a friend's answer changes, and at no other time.
6. Only players whom I've made my friends can see me on their lists.
7. A block that was confirmed lasts until I lift it, through reconnects and crashes.

## Other rules
