# Plant compound fragment search

A TCP server that keeps a collection of plant compounds, and finds the ones that contain a molecular
fragment. It screens each compound by its counts of elements and bonds, and then matches atom by
atom. A slow comparison is set aside until the easy ones are done, and one that reaches the work
limit is listed as unchecked.

    stet build
    tmp/main --listen 127.0.0.1:7400

| Flag | Default | Meaning |
|-|-|-|
| `--data DIR` | `data` | Where the collection is saved |
| `--work-limit STEPS` | `1000000` | When to abandon one compound. A million steps take some 15 ms |
| `--idle-timeout TIME` | `1h` | How long a client may be silent while none of its searches is working |

There's no sign-in or encryption, so listen only where everyone may change the collection.

## The protocol
Each message is a line of UTF-8, with single spaces between its parts. Here `>` marks what the
client sends.

    > ADD C,C,O,O/0-1,1=2,1-3 acetic acid
    OK
    > ADD C,C,O/0-1,1-2 ethanol
    OK
    > ADD C,C,C,C,C,C,C,O/0:1,1:2,2:3,3:4,4:5,5:0,0-6,6=7 benzaldehyde
    OK
    > SEARCH carbonyl 1 C,O/0=1
    OK
    HIT carbonyl 1,2 acetic acid
    > MORE carbonyl 20
    OK
    HIT carbonyl 6,7 benzaldehyde
    DONE carbonyl 2 0

A **graph** is its atoms' symbols, and then `/` and its bonds, if it has any. Atoms are numbered from
0, and a bond is single `-`, double `=`, triple `#` or aromatic `:`. A **name** is the rest of the
line, and may have spaces inside it. A **tag** is the client's own word for a search.

| Request | What it does |
|-|-|
| `ADD graph name` | Adds a compound, and replies once it's on disk |
| `REMOVE name` | Removes one, likewise |
| `GET name` | Replies `OK graph`, with the atoms numbered as they were added |
| `SEARCH tag credit graph` | Starts a search, which may send `credit` results |
| `MORE tag credit` | Lets it send that many more |
| `CANCEL tag` | Ends it. Nothing of it follows the `OK` |

Each request gets one reply, in order, which is `OK` or `ERR reason`. These lines can come between
the replies:

| Line | Meaning |
|-|-|
| `HIT tag atoms name` | `atoms` has the compound's atom for each of the fragment's, in order. It uses one credit |
| `UNCHECKED tag name` | The compound was abandoned at the work limit, and may or may not match. It uses one credit |
| `DONE tag hits unchecked` | Every result has been sent, and the tag is free again. It needs no credit |
| `BYE reason` | The server is closing the connection: `idle`, `line_too_long`, `busy` or `shutdown` |

| `ERR` reasons | Cause |
|-|-|
| `unknown_command` | The line isn't a request, or isn't UTF-8. The connection is closed |
| `missing_argument`, `bad_name`, `bad_tag`, `bad_credit` | The request is malformed |
| `unknown_element`, `bad_bond`, `no_such_atom`, `self_bond`, `repeated_bond` | The graph is malformed |
| `too_large`, `crowded_atom`, `collection_full`, `too_many_searches` | It's over a limit below |
| `name_taken`, `no_such_compound`, `tag_in_use` | The name or the tag can't be used that way |
| `no_such_search` | There's no such search, perhaps because its `DONE` crossed with the request |
| `not_saved`, `maybe_saved` | The disk or memory is full or has failed. After `maybe_saved`, check with `GET` |

**Limits.** A graph has up to 1,000 atoms and 2,000 bonds, and 16 bonds at one atom. A name has up
to 1,000 bytes, a tag 64 printable ASCII characters, a line 32 KiB, and a grant 0 to 1,000,000
credits. A connection has up to 16 open searches, and the collection 1,000,000 compounds.

**Speed.** Searches share one core. A million made-up compounds of 15 to 60 atoms took 460 MB, and
searching all of them took 1 to 13 seconds. The first twenty hits came within 20 ms.

## What's proved
These hold for every fragment, collection and work limit. A match is defined by `is_match` in
src/molecule.stet.
- Every hit names a compound of the collection, and maps the fragment onto distinct atoms of it, with
  the right elements and bonds.
- The quick screen never discards a true match, and nor does the comparison.
- When a search is done, it has given out every compound that contains the fragment, as a hit or as
  unchecked.
- No search gives out a compound twice, or more results than it has credit for.

The proofs cover a search from its parsed fragment to the results that it gives out (src/feed.stet),
and assume that the library's store works as it says.

The rest is only tested:
- reading requests and graphs, passing each grant to the right search, and writing results as lines
- that a search finishes, and that a compound is unchecked only if it used the whole work limit
- that the screen discards anything, that easy matches come first, and that a slow search doesn't
  hold up other requests
- that a confirmed change survives a crash or a power failure

`stet test --scripts` leaves out one test, which fills the real collection. Run it in an empty
folder, after `stet build` and `stet build slow/full.stet -o tmp/full`:

    PROGRAM=PROJECT/tmp/main PORT=7400 PROJECT/tmp/full
