# Friends You Can Join

A game presence broker. Clients publish their party, mode, version, maps and privacy over TCP. For
each player, it works out which friends' parties have room for them and their companions, and sends
a notice when an answer changes. One request then joins a whole party to a friend's.

## Running it
Build it with `stet build`. Then give each player a line in a file of tokens, and start it:

    for name in ann bo; do echo "$name 0 $(od -An -N16 -tx1 /dev/urandom | tr -d ' ')"; done > tokens
    tmp/main --listen 127.0.0.1:7000 --tokens tokens --data data --modes solo=1,duo=2,trio=3,squad=4

`--data` is where friends and blocks are saved, and `--modes` gives each mode's number of places.
The values above are their defaults. The tokens are read at startup, and their `0` isn't used.
There's no TLS, so put a TLS proxy in front of a broker that's reached over the Internet. Everyone's
friends and blocks are also held in memory, and should fit in half of the limit, `STET_MEMORY`.

That limit also allows just one connection for each MB, however little is in use. With
`STET_MEMORY=1G`, the 1,025th gets `bye busy`, even if it's a player replacing their own connection.
A low limit on open files may allow fewer.

## The protocol
Each request is a line, and gets one line in reply. Notices and `party` lines can come between
replies. Here Ann (`>` is what she sends) watches as Bo signs in, makes her his friend, and
publishes a squad and then a solo game:

    > hello ANNS_TOKEN
    ok ann
    > friend bo
    ok
    > publish party= mode=duo version=1.4 maps=dust,port privacy=open
    ok
    notice bo offline
    notice bo joinable
    notice bo full

| Request | What it does |
|-|-|
| `hello TOKEN` | Signs in. It has to come first, and it ends that player's earlier connection. |
| `publish party=… mode=… version=… maps=… privacy=…` | Replaces your presence. All five fields are needed. Until the first one, you seem offline and get no notices. |
| `join NAME` | Joins your whole party to that friend's, if their answer is `joinable`. You and your companions take their mode. |
| `leave`, `remove NAME` | Takes you, or any companion, out of your party. It affects those on your list who are signed in and list the same party, visible or not. One who has a block with you may be skipped (see below). |
| `missing` | Lists your companions who aren't there with you, in order of name, as `ok bo=offline cy=elsewhere` (see below). |
| `friend NAME`, `unfriend NAME` | Starts or stops watching a player, and letting them see you. You see each other once you've both said it. |
| `block NAME`, `unblock NAME` | Starts or ends a block. A block also unfriends. |
| `friends`, `blocks` | Lists yours, as `ok NAME NAME …`. |
| `ping` | Keeps the connection, which ends after a minute of silence (see below). |

`party` lists your companions, and each of them has to list the same party. `party=*` keeps the
party that you have now, and in a connection's first `publish` it means that you're alone. `privacy`
says who may join a party that you're in: `open` (any friend of a member, with their companions),
`friends` (only if every newcomer is your friend), `closed` or `invisible`. It doesn't stop a
companion's `join` from taking you into a party of strangers, even if you're `closed`.

A notice is `notice NAME ANSWER`, with the first of these that applies:

| Answer | Meaning |
|-|-|
| `offline` | They're offline or invisible, or you aren't their friend. |
| `together` | They list the same party as you do. |
| `unavailable` | A member's privacy keeps you out, or someone in either party has blocked someone else in them, or a member is offline, invisible or lists another party. It never says which. |
| `full` | There aren't places for all of you, in the mode of one of their members. |
| `version` | You don't all have the same version. |
| `maps` | There's no map that you all own. |
| `joinable` | Your whole party could join. |

Each player whose party is changed by a `join`, a `leave` or a `remove` gets `party NAMES MODE`, as
in `party ann,bo,cy squad`. It follows the sender's reply, comes before the notices that the change
causes, and gives the player's party and mode as they are when it's sent.

Two players *have a block* if either has blocked the other. `leave` and `remove` skip a companion
who has a block with you, unless your list has a third member who is visible, lists the same party,
and has no block with either of you. That's because a player has to seem offline to someone whom
they've blocked, and nobody else may learn which of them made the block. One who is skipped keeps
their list, and may have to `remove` the leaver themselves.

**A skip can hint that there is a block,** to a member or a friend who sees that companion left
behind. It doesn't show who made it.

If a `join`, a `leave` or a `remove` is refused, nothing changes. It gets the first of these that
applies: `error unpublished`, `error invisible` (if you are), `error yourself`, and then
`error not_in_party` for `remove`, or `error ANSWER` for `join`. That's `offline` for anyone whom
you haven't made your friend.

`missing` tells you whom to wait for or to `remove`. While it names anyone, none of your friends is
`joinable`. It changes nothing, and its only refusal is `error unpublished`. It leaves out you, and
each companion who is visible, lists the same party and hasn't blocked you, whether or not you're
friends. The others get a reason:

| Reason | Meaning |
|-|-|
| `elsewhere` | They're visible and have made you their friend, but list another party. |
| `offline` | They're offline, haven't published or aren't a player. Or they have to seem so: they're invisible, have blocked you, or list another party and haven't made you their friend. It never says which. |

You go offline a minute after the broker last carried out a request of yours, whatever you're being
sent. A request that's waiting for its turn, or being saved, isn't silence. A client that has
stopped reading may be ended after that minute even if it has sent more, and may not get `bye idle`.

Wait for a block's `ok` before you close the connection. A block that has had no reply by then may
be lost, as may any other change of friends or blocks.

A change of friends or blocks may get `error yourself`, `error blocked_by_you`, `error too_many` or
`error try_again`, and only the last may have been saved. Other trouble ends the connection with
`bye REASON`: `bad_token`, `try_later`, `busy`, `replaced`, `idle`, `shutdown`, `too_long`,
`bad_command`, `bad_name`, `bad_fields`, `bad_party`, `bad_mode`, `bad_version`, `bad_maps` or
`bad_privacy`. NOTES.md has the limits.

## What's proved
The *hub* is the broker's record of who is signed in, and the *store* keeps friends and blocks on
disk. The rules for answers, parties, missing companions and notices are proved of the hub. Turning
its results into lines, and sending them, is only tested.

**Answers.**
- If the answer is `joinable`, everyone on both parties' lists has a place and the same version,
  they all own some one map, and none of them has blocked another.
- Take a friend in another party who isn't shown as `offline`, with every member of both parties
  there. The answer is `joinable` whenever all of that holds and privacy allows it. Any block among
  them gives `unavailable`, as a closed party does, whoever blocked whom and whatever else is wrong.
  `full`, `version` and `maps` are only given when they're true.
- A player's answer is `offline` unless they're visible and have made the watcher their friend.
- Answers use the latest presence and contacts that the hub has been given.
- A replaced connection can't publish, change a party, or sign the new one out.

**Parties.**
- A `join`, `leave` or `remove` is a single change, made as the connection's own player, and gets
  `ok` only if it was carried out.
- It's refused exactly when one of the refusals above applies, for the first such reason, and then
  nothing changes. So a visible player can join exactly those whose answer is `joinable`.
- After a join, everyone in both parties lists the combined party, in order of name. It fits each
  one's mode, they have one version and a map in common, and none of them has blocked another.
- A request changes only the lists described above, and the newcomers' modes. Each player whose list
  changes is due a `party` line, with their latest party and mode. Nobody else becomes due one.
- Say that a visible companion lists the sender's party, and has no block with the sender. Then a
  `leave` or a `remove` skips neither that companion nor anyone who has no block with them.
- Nobody is moved by a player who has blocked them, unless another member is visible, lists the same
  party and hasn't blocked them. Had the blocker been offline, some other member could have made a
  request that gave them the same list and mode, and a `party` line.
- The reply is the same whether some other player is offline, is invisible or has blocked the
  sender. So are everyone else's lists, modes and `party` lines.
- A `publish` changes nobody else's list, and with `party=*` it keeps the player's own.

**Missing companions.**
- `missing` names exactly the companions described above, with those reasons. It's refused only
  before the first `publish`, or once the connection has been replaced or signed out.
- While it names anyone, none of the asker's friends has the answer `joinable`.
- Nobody is `elsewhere` unless they're visible and have made the asker their friend.
- The reply is the same whether some other player is offline, is invisible, has blocked the asker,
  or lists another party and hasn't made the asker their friend.
- A connection asks only as its own player, and working out the reply changes nothing.

**Notices.**
- Each time a connection asks the hub for notices, it gets one for each friend whose answer differs
  from the last that it was given, and for nobody else, in order of name.
- A watcher's notices are the same whether some other player is offline, is invisible or has blocked
  the watcher. That includes the notices about that player's companions.

**Who blocked whom.** Take two situations that differ only in which of two players made a block.
- Everyone else gets the same notices in both, and the same reply to `missing`.
- A `join`, `leave` or `remove`, whoever sends it, gets the same reply and makes the same `party`
  lines due. Afterward, the two situations still differ only in who made the block.

**Blocks and sign-in.**
- Saving a change touches only what that player has said about that one other. Only saving their
  `unblock` removes their block, and only saving their `friend` makes a friend. That a connection
  saves nothing but the change that was asked for is only tested.
- No single change to the store turns a block into a friendship, or lifts one along with anything
  else. The store also checks those two as it runs.
- A change of contacts gets `ok` only if it was saved. The hub is given exactly the saved contacts
  at sign-in, and after each change that wasn't refused, even if the store failed.
- The rules for contacts refuse to block another player only once there are 1,000 blocks, and never
  refuse to unfriend or unblock one. Saving can still fail, but `block` and `unfriend` may use space
  that the store keeps in reserve.
- A connection signs in, publishes and saves only as the owner of the token that it gave.
- After a request has waited its turn, it's carried out only if a check finds that its connection
  hasn't been replaced.
- A `publish` gets `ok` only once the hub has that presence.

**Where the proofs stop.**
- Each rule that says "the same whether" compares two situations that differ in just that player.
- The rules about who blocked whom cover one request at a time. That whole histories look alike,
  with their other requests and sign-ins, is only tested.
- The proofs don't rule out a panic, as when memory runs short. They take the libraries' word for
  tables, the store and checking a token, and that changes to the hub happen whole and one at a
  time.

## What's only tested
- Parsing a line, carrying out each valid request, and writing out refusals, parties, missing
  companions and notices as lines, in the right order.
- That the reply to `missing` is in order of name, and follows the notices that agree with it.
- What clients get when several ask to join at once.
- That a connection is woken for its news and keeps its own record of what it has sent, and that a
  player goes offline however their connection ends.
- That a silent player goes offline after a minute, whether or not they read what they're sent.
- That the replies to other requests give away no block or invisible player, and that an invisible
  player's changes wake nobody else. How long a reply takes can differ (see NOTES.md).
- That a confirmed block survives a crash, and an `unblock` on a connection that's being replaced.
- That a change which is saved after its connection was stopped still reaches the hub.
- That a replaced connection ends promptly, and that a change fits in its connection's memory.
- The limits, the pace of requests and sign-ins, and that other users of the machine can't read the
  saved files.

Generated histories compare the hub's notices, and every line that the whole broker sends, with a
separate model. Others compare a world where a player is invisible with one where she has left, and
two worlds in which a block goes opposite ways.

Scripts run the built broker at its limits, and (in slow/) with its memory and its store full, with
1,000 mutual friends who come and go together, with a party of 16 that 14,400 players watch, and
with clients that freeze while their friends keep changing.

## The code
`joining` decides between two parties, and `directory` finds those parties among the visible
players, or who is missing from one. `hub` holds the sessions, with `marks` for the answers that a
change may affect, and `board` drops those that turn out the same. `notices` joins the hub to a
board, and has the proofs about what a watcher is told, whose lemmas are in src/proofs/. `parties`
is the part of the hub that joins and splits parties. `contacts` and `saved` keep friends and
blocks. `talk` runs a connection, with `protocol` and `publishing` to parse its lines, `pace` to
slow a flood and `silence` to time a client that has gone quiet.
