# Friends You Can Join

This is a server, called the broker, that lets a game's friends list show whom a player can play
with right now. Each game client connects over TCP and publishes its player's party, mode, version,
maps and privacy. For each player, the broker works out which friends' parties have room for them
and their companions, and sends a notice when an answer changes. One request then joins a whole
party to a friend's.

## Trying it
Run these commands in bash, from the top of the project. They build the broker, give two players a
secret token each, and start it in the background. It logs a few notes, and then prints
`listening on 127.0.0.1:7000`.

```bash
stet build
for name in ann bo; do echo "$name 0 $(od -An -N16 -tx1 /dev/urandom | tr -d ' ')"; done > tokens
tmp/main --listen 127.0.0.1:7000 --tokens tokens &
broker=$!
sleep 2
```

Now Ann and Bo connect, make each other friends and publish, and Ann joins Bo. `say` sends a line
for one of them, and prints what each then gets. Paste all of this at once, since a new connection
has only 10 seconds to say `hello`.

```bash
exec {ann}<>/dev/tcp/127.0.0.1/7000 {bo}<>/dev/tcp/127.0.0.1/7000
token() { awk -v name="$1" '$1 == name { print $3 }' tokens; }
say() {
  echo "$2" >&"${!1}"
  for player in ann bo; do
    while read -r -t 0.3 -u "${!player}" line; do echo "$player gets: $line"; done
  done
}

say ann "hello $(token ann)"
say bo "hello $(token bo)"
say ann "friend bo"
say bo "friend ann"
say ann "publish party= mode=duo version=1.4 maps=dust,port privacy=open"
say bo "publish party= mode=squad version=1.4 maps=dust privacy=open"
say ann "join bo"
kill $broker
```

It prints the lines below. Bo seems offline until he publishes. Then each sees that the other is
joinable, and after the `join` they're one party, in Bo's mode.

```text
ann gets: ok ann
bo gets: ok bo
ann gets: ok
bo gets: ok
ann gets: ok
ann gets: notice bo offline
ann gets: notice bo joinable
bo gets: ok
bo gets: notice ann joinable
ann gets: ok
ann gets: party ann,bo squad
ann gets: notice bo together
bo gets: party ann,bo squad
bo gets: notice ann together
```

## Running it
`--listen` is the address that clients connect to, and `--tokens` is a file with a line for each
player. The tokens are read at startup, and their `0` isn't used. `--data` is the folder where
friends and blocks are saved, which is `data` by default. `--modes` gives each mode's number of
places, and replaces the default of `solo=1,duo=2,trio=3,squad=4`.

There's no TLS, so put a TLS proxy in front of a broker that's reached over the Internet. Everyone's
friends and blocks are also held in memory, and should fit in half of the limit, `STET_MEMORY`.

That limit also allows just one connection for each MB, however little is in use. With
`STET_MEMORY=1G`, the 1,025th gets `bye busy`, even if it's a player replacing their own connection.
A low limit on open files may allow fewer.

## The protocol
Each request is a line, and gets one line in reply. Notices and `party` lines can come between
replies.

| Request | What it does |
|-|-|
| `hello TOKEN` | Signs in. It has to come first, and it ends that player's earlier connection. |
| `publish party=… mode=… version=… maps=… privacy=…` | Replaces your presence. All five fields are needed. Until the first one, you seem offline and get no notices. |
| `join NAME` | Joins your whole party to that friend's, if their answer is `joinable`. You and your companions take their mode. |
| `leave`, `remove NAME` | Takes you, or any companion, out of your party. It affects those on your list who are signed in and list the same party, visible or not. One who has a block with you may be skipped (see below). |
| `missing` | Lists your companions who aren't there with you, in order of name, as `ok bo=offline cy=elsewhere` (see below). |
| `friend NAME`, `unfriend NAME` | Starts or stops watching a player, and letting them see you. You see each other once you've both said it. |
| `block NAME`, `unblock NAME` | Starts or ends a block. A block also unfriends. |
| `friends`, `blocks` | Lists yours, as `ok NAME NAME …`. |
| `ping` | Keeps the connection, which ends after a minute of silence (see below). |

`party` lists your companions, and each of them has to list the same party. `party=*` keeps the
party that you have now, and in a connection's first `publish` it means that you're alone. `privacy`
says who may join a party that you're in: `open` (any friend of a member, with their companions),
`friends` (only if every newcomer is your friend), `closed` or `invisible`. It doesn't stop a
companion's `join` from taking you into a party of strangers, even if you're `closed`.

A notice is `notice NAME ANSWER`, with the first of these that applies:

| Answer | Meaning |
|-|-|
| `offline` | They're offline or invisible, or you aren't their friend. |
| `together` | They list the same party as you do. |
| `unavailable` | A member's privacy keeps you out, or someone in either party has blocked someone else in them, or a member is offline, invisible or lists another party. It never says which. |
| `full` | There aren't places for all of you, in the mode of one of their members. |
| `version` | You don't all have the same version. |
| `maps` | There's no map that you all own. |
| `joinable` | Your whole party could join. |

Each player whose party is changed by a `join`, a `leave` or a `remove` gets `party NAMES MODE`, as
in `party ann,bo,cy squad`. It follows the sender's reply, comes before the notices that the change
causes, and gives the player's party and mode as they are when it's sent.

Two players *have a block* if either has blocked the other. `leave` and `remove` skip a companion
who has a block with you, unless your list has a third member who is visible, lists the same party,
and has no block with either of you. That's because a player has to seem offline to someone whom
they've blocked, and nobody else may learn which of them made the block. One who is skipped keeps
their list, and may have to `remove` the leaver themselves.

**A skip can hint that there is a block,** to a member or a friend who sees that companion left
behind. It doesn't show who made it.

If a `join`, a `leave` or a `remove` is refused, nothing changes. It gets the first of these that
applies: `error unpublished`, `error invisible` (if you are), `error yourself`, and then
`error not_in_party` for `remove`, or `error ANSWER` for `join`. That's `offline` for anyone whom
you haven't made your friend.

`missing` tells you whom to wait for or to `remove`. While it names anyone, none of your friends is
`joinable`. It changes nothing, and its only refusal is `error unpublished`. It leaves out you, and
each companion who is visible, lists the same party and hasn't blocked you, whether or not you're
friends. The others get a reason:

| Reason | Meaning |
|-|-|
| `elsewhere` | They're visible and have made you their friend, but list another party. |
| `offline` | They're offline, haven't published or aren't a player. Or they have to seem so: they're invisible, have blocked you, or list another party and haven't made you their friend. It never says which. |

You go offline a minute after the broker last carried out a request of yours, whatever you're being
sent. A request that's waiting for its turn, or being saved, isn't silence. A client that has
stopped reading may be ended after that minute even if it has sent more, and may not get `bye idle`.

Wait for a block's `ok` before you close the connection. A block that has had no reply by then may
be lost, as may any other change of friends or blocks.

A change of friends or blocks may get `error yourself`, `error blocked_by_you`, `error too_many` or
`error try_again`, and only the last may have been saved. Other trouble ends the connection with
`bye REASON`: `bad_token`, `try_later`, `busy`, `replaced`, `idle`, `shutdown`, `too_long`,
`bad_command`, `bad_name`, `bad_fields`, `bad_party`, `bad_mode`, `bad_version`, `bad_maps` or
`bad_privacy`. NOTES.md has the limits.

## What's proved, and what's only tested
The *hub* is the broker's record of who is signed in. These rules are proved of what it works out:

- A friend's answer is the one in the table above. So a party is `joinable` only if everyone fits,
  can play together and has blocked none of the others.
- A `join`, `leave` or `remove` changes just the lists and modes described above, all at once, or is
  refused for a reason given above and changes nothing.
- `missing` names exactly the companions described above.
- Whenever a connection asks for notices, it gets one for each changed answer, and no others.
- A player's notices, and their replies to those four requests, are the same whether one other
  player is offline, is invisible or has blocked them.
- Which of two players made a block changes nobody else's notices or `missing`, no `party` line, and
  no reply to `join`, `leave` or `remove`.

It's also proved that a connection signs in, publishes and saves only as the owner of its token,
that a change of contacts gets `ok` only if it was saved, and that only saving a player's `unblock`
removes their block.

The proofs about secrets compare two situations that differ in just one player or one block, for one
request at a time. No proof rules out a panic, as when memory runs short. They take the libraries'
word for tables, the store and checking a token, and that changes to the hub happen whole and one at
a time.

Everything else is only tested. That includes:

- reading each line, acting on just what it asks, and writing and sending the results in order
- waking a connection for its news, and its record of what it has already sent
- that whole histories, and the replies to other requests, keep those secrets (how long a reply
  takes can differ, as NOTES.md says)
- what clients get when several act at once, or when a connection is replaced
- that a block survives a crash or a stopped connection
- that a player goes offline after a silent minute, or however else their connection ends
- the limits, the pace of requests, memory, and that the saved files are private.

## Running the checks
`stet prove` checks the proofs, and `stet test --scripts` runs the tests and the scripts in test/.

The scripts in slow/ take from one to several minutes each, so that leaves them out. They try the
built broker with its memory or its store full, with 1,000 mutual friends, with a party that 14,400
players watch, and with clients that freeze. Each needs an empty folder, the broker's path in
`PROGRAM` and a free port in `PORT`, and slow/largest_party.stet needs 20,000 open files. This runs
them all:

```bash
stet build
project=$PWD
for script in slow/*.stet; do
  stet build "$script" --dev -o tmp/slow &&
    (cd "$(mktemp -d)" && PROGRAM="$project/tmp/main" PORT=7100 "$project/tmp/slow") ||
    echo "$script FAILED"
done
```

## The code
These modules are in src/.

| Modules | What they do |
|-|-|
| `main`, `modes` | They read the options, and start the broker. |
| `connections`, `silence` | They sign a player in, and have each way in which a connection ends. |
| `talk`, `pace` | They run a connection's loop of requests and notices, and slow a flood. |
| `protocol`, `publishing`, `replies` | They parse a request, carry it out and word its reply. |
| `saving`, `saved`, `contacts` | `saving` takes a change of contacts to the store and then to the hub. `saved` is the store, and `contacts` has the rules. |
| `hub`, `parties`, `marks` | They hold the sessions, join and split parties, and mark the answers that a change may affect. |
| `directory`, `joining` | They find two parties among the visible players, or who is missing from one, and decide whether one may join the other. |
| `notices`, `board` | They turn the hub's news into lines, and drop the answers that turn out the same. |
| `players`, `names` | They have the types that the rest share. |

A claim stands on the function that it's about. src/spec/ has the words that the claims of
`joining`, `directory`, `hub` and `parties` use. Every lemma is in src/proofs/:

| Where | What it shows |
|-|-|
| in_step/ | A watcher is told every change, and nothing else. |
| hidden_player/ | A player who is offline, is invisible or has blocked you looks the same in each case. |
| block_direction/ | Party requests, and what other players are told, are the same whichever of two players made a block. |
| parties.stet | A join makes a sound party, and a split doesn't show a blocked companion that their blocker is there. |

A module's own tests are beside it. src/scenes/ runs the whole broker on a simulated network, disk
and clock, with a file for each subject and the shared helpers in clients.tests. Generated histories
are made of the moves in src/moves.tests, and are compared with the model in src/model.tests, both
on a bare hub (src/hub.tests) and on the whole broker (src/scenes/histories.tests). The scripts in
test/ and slow/ share test/support/broker.stet.
