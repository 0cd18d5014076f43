# Plant compound fragment search

This server keeps a collection of plant compounds, and tells a chemist which of them contain a fragment
of a molecule. A drawing tool connects over TCP, and sends the fragment as a graph of atoms and bonds.
It gets back the name of each compound that matches, and which of its atoms matched, a screenful at a
time. Slow comparisons are set aside, so that the quick matches keep coming.

## A first search
Build the server and start it. It saves the collection in a folder named `data`, which it creates.

    stet build
    tmp/main --listen 127.0.0.1:7400

Once it says that it's listening, run these commands in Bash, in a second terminal. They connect, add
two compounds, and search for a carbon with a double bond to an oxygen. Then they print the server's
answers, and disconnect.

    exec 3<>/dev/tcp/127.0.0.1/7400
    echo 'ADD C,C,O,O/0-1,1=2,1-3 acetic acid' >&3
    echo 'ADD C,C,O/0-1,1-2 ethanol' >&3
    echo 'SEARCH carbonyl 20 C,O/0=1' >&3
    sed '/^DONE/q' <&3
    exec 3>&-

You should see this:

    OK
    OK
    OK
    HIT carbonyl 1,2 acetic acid
    DONE carbonyl 1 0

Each request got an `OK`. You named the search `carbonyl`, and let it send up to 20 results. It found
the fragment at atoms 1 and 2 of acetic acid, counting from 0. `DONE` says that there was one hit, and
that no compound was left unchecked.

Any program that sends lines over TCP can be a client. If you have netcat, run `nc 127.0.0.1 7400` and
type your requests. Press Ctrl-C in the first terminal to stop the server, and read
[Looking after the server](#looking-after-the-server) before you give it a real collection.

## How a search works
A compound **contains** the fragment if each of the fragment's atoms can be given a different atom of
the compound, with the right elements and bonds. The compound may have more bonds among those atoms, so
a chain is found in a ring, unless the fragment's [marks](#marks) forbid that. A fragment may be in
several unconnected pieces. A compound that contains it in several places gets one **hit**, with one of
those places.

The search first puts each compound through a **quick screen**, which discards it if it has too few of
the fragment's elements or bonds. If it passes, it's compared with the fragment, atom by atom.

- A **step** tries one of the compound's atoms for one of the fragment's, or takes one back.
- A **turn** is up to 5,000 steps on one compound. Every compound gets a first turn, in order of name.
- A compound is **easy** if that first turn decides it. Most are.
- Any other is stubborn, and is **postponed**. Once all have had a first turn, the postponed compounds
  take turns until each is decided.
- A compound that's still undecided at the **work limit**, which is a million steps by default, is
  abandoned. It's listed as **unchecked**, since it may or may not contain the fragment.

So the easy hits come first, then the postponed hits, and last the unchecked compounds. The work limit
counts steps and not time, so the same search of the same collection gives the same results.

## The protocol
Each message is a line of UTF-8, with single spaces between its parts. Here `>` marks what the
client sends. This example carries on from the first search, and at first asks for just one result.

    > ADD C,C,C,C,C,C,C,O/0:1,1:2,2:3,3:4,4:5,5:0,0-6,6=7 benzaldehyde
    OK
    > SEARCH carbonyl 1 C,O/0=1
    OK
    HIT carbonyl 1,2 acetic acid
    > MORE carbonyl 20
    OK
    HIT carbonyl 6,7 benzaldehyde
    DONE carbonyl 2 0

A **graph** is its atoms' symbols, and then `/` and its bonds, if it has any. Atoms are numbered from
0, and a bond is single `-`, double `=`, triple `#` or aromatic `:`. A **name** is the rest of the
line, and may have spaces inside it. A **tag** is the client's own word for a search, and its **credit**
is how many more results it may send. The graph of a `SEARCH` or a `RESUME` may also have
[marks](#marks).

| Request | What it does |
|-|-|
| `ADD graph name` | Adds a compound, and replies once it's on disk |
| `REMOVE name` | Removes one, likewise |
| `GET name` | Replies `OK graph`, with the atoms numbered and the bonds drawn as they were added |
| `SEARCH tag credit graph` | Starts a search, which may send `credit` results |
| `RESUME tag credit graph name` | [Carries on a search](#resuming-a-search) whose last result was `name` |
| `MORE tag credit` | Lets it send that many more |
| `CANCEL tag` | Ends it. Nothing of it follows the `OK` |

Each request gets one reply, in order, which is `OK` or `ERR reason`. These lines can come between
the replies:

| Line | Meaning |
|-|-|
| `HIT tag atoms name` | `atoms` has the compound's atom for each of the fragment's, in order. It uses one credit |
| `UNCHECKED tag name` | The compound was abandoned at the work limit, and may or may not match. It uses one credit |
| `DONE tag hits unchecked` | Every result has been sent, and the tag is free again. It needs no credit |
| `BYE reason` | The server is closing the connection: `idle`, `line_too_long`, `busy` or `shutdown` |

**Keep the connection open until `DONE`.** Closing it, or just its sending side, cancels its searches.
So a tool that sends a `SEARCH` and then closes may get only some of the hits, or none.

**Read promptly.** If the server can send nothing for a minute, it resets the connection, without a
`BYE`. That can happen to a tool that never stops reading, since the network's buffers may take longer
than that to make room.
- Grant only the credit that your tool will read promptly.
- When you send many requests, read the replies while you send.
- After a reset, [`RESUME`](#resuming-a-search) from the last result that you received.

| `ERR` reasons | Cause |
|-|-|
| `unknown_command` | The line isn't a request, or isn't UTF-8. The connection is closed |
| `missing_argument`, `bad_name`, `bad_tag`, `bad_credit` | The request is malformed |
| `unknown_element`, `bad_list`, `bad_bond`, `no_such_atom`, `self_bond`, `repeated_bond` | The graph is malformed |
| `too_large`, `crowded_atom`, `collection_full`, `too_many_searches` | It's over a limit below |
| `name_taken`, `no_such_compound`, `tag_in_use` | The name or the tag can't be used that way |
| `no_such_search` | There's no such search, perhaps because its `DONE` crossed with the request |
| `not_saved`, `maybe_saved` | The disk or memory is full or has failed. After `maybe_saved`, check with `GET` |

**Limits.** A graph has up to 1,000 atoms and 2,000 bonds, and 16 bonds at one atom. A name has up
to 1,000 bytes, a tag 64 printable ASCII characters, a line 32 KiB, and a grant 0 to 1,000,000
credits. A connection has up to 16 open searches, and the collection 1,000,000 compounds.

## Resuming a search
If a connection drops, send the same graph again, with the name of the last `HIT` or `UNCHECKED` that
you received. That works on any connection, under any tag, and after a restart.

    > RESUME again 20 C,O/0=1 acetic acid
    OK
    HIT again 6,7 benzaldehyde
    DONE again 1 0

You get what the search would have sent after that compound, and its `DONE` counts just those results.
In every other way it's a search like any other, and can be resumed in its turn.

Results come in this order, so **name the last one that you received, even if it isn't the last by
name:**

| Results | Their order | Resumed after one of them, a search sends |
|-|-|-|
| Easy hits | By name | The easy hits with later names, and all of the two rows below |
| Postponed hits | By the turns that they take, and then by name | The rest of these, and all of the unchecked |
| Unchecked compounds | By name | The unchecked with later names |

The name has to be in the collection. It needn't contain the fragment, and one that the search wouldn't
list is taken as a place among the easy hits.

**The server remembers nothing of the broken search.** It uses the collection and the work limit as they
are at the `RESUME`. If either has changed meanwhile, results may be missed or repeated, and only a new
`SEARCH` is sure to give the whole picture.

After an easy hit, the next comes as quickly as it would have. But reaching the postponed hits and
`DONE` can take as long as a whole search, since the earlier compounds are compared again to find those
that had been set aside.

## Aromatic rings
A tool may draw an aromatic ring with `:`, or with single and double bonds, starting anywhere. The
server recognizes it by one rule, which it applies to each compound and each fragment by its own
graph alone.

A ring is any closed path through five, six or seven distinct atoms. It's aromatic if each of its
atoms is C, N, O or S, has at most three bonds, and has a score, and the scores add up to exactly 6.
An atom's score is the first of these that applies, judged by all of its bonds as drawn, in the ring
or out of it:

| Score | The atom |
|-|-|
| 0 | has a double bond to an oxygen that has no other bond |
| 1 | has a double or an aromatic bond |
| 2 | is N, O or S |

Any other atom has no score. Every bond along an aromatic ring counts as aromatic, and as nothing
else. Every other bond counts as it's drawn, so a `:` is always aromatic, even outside a ring. Bonds
match when they count as the same kind. So `C,C/0:1` finds a benzene ring in any drawing, and
`C,C/0=1` finds it in none.

The rule has limits:
- A fragment with only part of an aromatic ring has to draw those bonds as `:`. Coumarin's lactone
  group is found by `O,C,O/0:1,1=2`, and not by `O,C,O/0-1,1=2`.
- Rings that are aromatic only as a pair, as in azulene, aren't recognized, so their drawings still
  have to agree.
- Where two rings share a nitrogen, as in canthin-6-one, drawing only one of them with `:` may not
  match other drawings. Draw both alike.
- Loosening a ring's `=` to [`~`](#marks) can lose hits, since the ring may no longer count as aromatic.
  Doing that to chromone's 2,3 bond loses quercetin. Loosen that ring's single bonds too.

Compounds that were saved before there was this rule follow it too. Once this server has written to
their folder, the one that saved them won't start on it, so keep a copy if you may need to go back.

## Marks
A fragment can describe a class of compounds with these marks, in any mix:

| Mark | Example | Meaning |
|-|-|-|
| A list | `N\|O\|S` | An atom of any of two or more elements |
| `*` | `*` | Any atom but hydrogen |
| `!` | `O!`, `N\|O!`, `*!` | The atom is closed: it has nothing more than what's drawn, and hydrogens |
| `~` | `0~1` | A bond of any kind. There must be a bond |

| To find | Search for |
|-|-|
| A free phenol | `C,C,C,C,C,C,O!/0:1,0:5,0-6,1:2,2:3,3:4,4:5` |
| An aldehyde, other than formaldehyde | `C,C!,O/0-1,1=2` |
| A free acid | `O,C,O!/0=1,1-2` |
| An acid, an ester or an amide | `O,C,N\|O/0=1,1~2` |

**Closed atoms.** Each bond of the compound's atom must either be matched by one of the fragment's
bonds at the closed atom, or lead to a hydrogen. So `C,O!/0-1` finds a hydroxyl and not an ether,
whether or not the compound's hydrogens are drawn. A bond to another matched atom is one too many,
unless the fragment draws it. A hydrogen that the fragment draws is an ordinary atom, which the
compound must have. A compound is a hit if any one place fits.

**Hydrogens.** With hydrogens drawn in a fragment, a near miss or even a true match may be listed as
unchecked, since each way to swap them is tried. Use closed atoms in their place, such as `C!` for a
chain's CH2.

**Rings.** To decide which of a fragment's rings are aromatic, and for nothing else, the server takes
a list as its first element, `*` as C and `~` as `-`, and ignores `!`. A `~` still matches any bond
along an aromatic ring. That sets a limit: **where a choice would decide whether a ring is aromatic,
draw that ring's bonds as `~`.** `O|C,C,C,C,C/0-1,0-4,1=2,2-3,3=4` finds furan and not cyclopentadiene,
and with `C|O` it's the other way around. `O|C,C,C,C,C/0~1,0~4,1~2,2~3,3~4` finds both.

**The quick screen** discards a compound, which is then never listed as unchecked, if it has:
- fewer atoms than the fragment;
- too few atoms of an element, for the fragment's atoms that name that element alone, closed or not;
- too few bonds of some kind between two elements, for the fragment's bonds that aren't `~` and join
  two such atoms; or
- no element at all of one of the lists.

Marks are tested as each atom is tried, so their combinations cost nothing. But a looser fragment
passes more compounds through the screen, and has more places to try in each.

**Refusals.** A list that repeats an element, or has H, gets `ERR bad_list`, and any other malformed
atom gets `ERR unknown_element`. A compound is one definite structure, so `ADD` refuses every mark,
with `unknown_element` or, for `~`, `bad_bond`.

## Looking after the server
| Flag | Default | Meaning |
|-|-|-|
| `--listen HOST:PORT` | None | Where clients connect |
| `--data DIR` | `data` | Where the collection is saved |
| `--work-limit STEPS` | `1000000` | When to abandon one compound. A million steps take some 15 ms |
| `--idle-timeout TIME` | `1h` | How long a client may be silent while none of its searches is working |

**There's no sign-in or encryption,** so listen only where everyone may change the collection.

**Stop the server before you replace its data folder.** Otherwise it goes on saving to the old one, so
a change that gets `OK` after the swap is gone after a restart.

**A data file that's cut short after a crash may open with compounds missing,** with just a line in the
log. So keep a backup, and read the log after a crash.

**Set a limit on memory.** A search holds some 700 bytes for each compound that it has postponed, and
more if the fragment is large. Set the environment variable `STET_MEMORY` to a limit in bytes, so that a
search that runs out of memory ends a connection and not the server.

**An open search keeps removed compounds in memory,** even while it waits for credit, since it sees the
collection as it was when it began. So under a memory limit, adding them back may get `ERR not_saved`.
Have such searches finished or canceled before a large re-import.

**Sharing.** Searches share one core. Each connection that's searching gets an equal share of it,
however many searches it has, and they divide that about equally. While a connection's requests keep
coming, its searches get about half of its time, and the requests get the rest, saving included. So a
search takes up to about twice as long during an import. A request that follows 100 ms with none
doesn't wait for the searches to catch up.

**Speed.** A million compounds of 15 to 60 atoms need about 510 MB. Searching all of them takes 1 to 13
seconds, and the first twenty hits of a common fragment come within 20 ms. Rings are recognized as a
graph arrives or is loaded, which takes about a millisecond for the most tangled. So starting with that
million takes 10 to 20 seconds.

## What's proved
`stet prove` shows that the rules below hold for every fragment, collection and work limit, and every
order of requests. The proofs share these gaps:
- The proofs begin once a request has been read, and end before its results are written as lines.
- They say what an accepted request does. That a good request is accepted is only tested.
- "The collection" is the one that a request is handed. That this is the saved collection, as it is at
  that moment, is only tested.
- They assume that the library's store works as it says, and they don't rule out a panic, which would
  end the connection.

**Aromatic rings**
- Every bond of every compound and fragment counts as [the rule](#aromatic-rings) says, whether the
  graph came in a request or from the disk. The results below are about bonds as they count.
- A fragment's rings are decided with each list as its first element, `*` as C and `~` as `-`.
- Two drawings contain each other if the rule finds the same aromatic rings in both, and they differ
  only along those. It doesn't always find the same rings in two drawings of one compound: where two
  rings share a nitrogen, drawing just one of them with `:` can keep the other from being aromatic.
- Recognizing a compound's rings doesn't change the drawing that's saved, or that `GET` is given.

**Results**
- Every hit names a compound of the collection, and maps the fragment onto distinct atoms of it, with
  the right elements and bonds. It fits every mark.
- A closed atom is never matched to an atom with a bond that the fragment doesn't draw, unless that
  bond leads to a hydrogen.
- For a fragment without marks, a match asks for just its elements and its bonds.
- The quick screen never discards a true match, and nor does the comparison.
- The screen discards a compound exactly if it has too few atoms, falls short in a count of an element
  or a type of bond, or has no element of some list. That the counting is right is only tested.
- When a `SEARCH` is done, it has listed every compound that contains the fragment, as a hit or as
  unchecked, and every one that was abandoned. No compound appears twice in it, or in a `RESUME`.
- A compound is unchecked exactly if it passes the screen, and the work limit's steps don't decide it.
  A high enough limit decides every compound. That the default is enough for ordinary ones is only
  tested.
- Easy hits come first, by name. Postponed hits follow, by their turns and then their names. Unchecked
  compounds come last, by name. None is ever skipped over.

**Resuming**
- A resumed search never sends the compound that it names. It isn't opened unless that one is in the
  collection.
- Given a broken search's last result, it sends just the compounds that hadn't yet been sent, in the
  same order, even if that search was itself resumed. The compounds and the work limit must be the
  same. Both searches must also try the fragment's atoms in the same order, which is only tested.
- After an easy hit, or a compound that a `SEARCH` wouldn't list, it sends the easy hits with later
  names and no others, and all of the postponed hits and unchecked compounds.

**Progress**
- A turn takes at most 5,000 steps, and no compound gets a second until all have had their first,
  apart from the one that a `RESUME` names.
- A search that keeps getting credit and turns comes to an end. It waits for credit only when it has a
  result to send. That the connection keeps giving it turns is only tested.
- A connection's searches work in rounds. In a round, each does at least 5,000 steps' worth of work,
  unless it ends or runs out of credit, and less than three times that. The search counts that work
  itself, and that its count reflects the time taken is only tested.

**Conversations**
- An accepted `SEARCH`, `RESUME`, `MORE` or `CANCEL` applies to the tag that it names, with the credit,
  the fragment and the name that it gives. A refused request leaves the searches as they were, but
  `unknown_command` ends them with the connection.
- Each result goes out under its own search's tag, and only with credit that was granted to that one.
- `DONE` comes once and last, with the right counts. Nothing of a search follows the `OK` to its
  `CANCEL`.
- `ADD` and `REMOVE` change only the compound that they name, and get `OK` only after that change
  was made and the store has accepted it. An `ADD` is refused if the name is taken or the collection
  is full.

The rule for aromatic rings is defined in src/aromaticity.stet, a match by `is_match` in
src/fragment.stet, a step in src/backtracking.stet, the order of results in src/query.stet, and what a
client may be sent in src/transcript.stet.

## What's only tested
`stet test --scripts` tries the rules below on chosen and random examples. None of them is proved.

- Requests, graphs and marks are read correctly, results are written correctly, and each `ERR` gives the
  right reason.
- The `--work-limit` flag reaches each connection. A search is given the collection as it is at that
  moment, and `GET` shows it.
- Two drawings of the same aromatic rings give the very same lines, down to each hit's atoms.
- `GET` shows the drawn bonds after a restart, and the first release's data still opens.
- A connection answers every request, and keeps giving its searches turns. Random conversations are
  checked line by line against a model (src/scenes/conversations.tests).
- Stubborn searches don't hold up requests, other connections or new clients, and a tangled graph's
  rings are recognized quickly. test/stays_responsive.stet times those on the built server.
- Connections get equal shares of the core, and searches get half of their connection's time.
  test/lone_search_keeps_pace.stet and test/random_workloads.stet time those on the built server.
- A fragment's atoms are tried in a good order. Any order gives right hits, but a poor one would leave
  more compounds unchecked.
- The screen's counts discard all that they should. Random fragments with marks are checked against a
  model (src/mark_model.tests).
- A resumed search's hits have the same atoms as the whole search's, and its next easy hit doesn't wait
  for the compounds before the named one.
- A fragment without marks gets the very lines that it got before there were marks
  (src/unmarked.tests), and many marks take little time.
- A confirmed `ADD` or `REMOVE` survives a crash or a power failure.
- The timeouts and the limits on a line and a graph hold, and closing a connection ends its searches.
  The script for that last one, test/closing.stet, needs Linux.

Names, tags, credits and the shape of a graph are checked at run time, as they're read.

`stet test --scripts` leaves out one test, which fills the real collection. Run it in an empty
folder, after `stet build` and `stet build slow/full.stet -o tmp/full`, with this project's path in place
of `PROJECT`:

    PROGRAM=PROJECT/tmp/main PORT=7400 PROJECT/tmp/full
