# Reviews

## 2027-01-07, at 7ded09b
**No bug found.**

### What was tried
All of this ran against the built server.
- 2,000 random fragments with marks, at four work limits, against a separately written model of the
  ring rule and of a match. Twenty plant compounds, renumbered, with and without hydrogens.
- Some 6,500 `RESUME`s, after easy, postponed and unchecked results. Each gave exactly the rest.
- Malformed and odd requests, the edges of the limits, a `REMOVE` cut off in its name, a closed sending
  side, the timeouts, and a client that stops reading and then resumes.
- A million compounds, corrections under 300 open searches, a shutdown in mid-search, and new clients
  beside 3,200 stubborn searches.
- Kills while 20 clients added and removed, full memory, a data file that can't grow, damaged and
  replaced data files, and a second server on the same folder, also through a link.

### For the owner to decide
Each of these was seen, and could hurt a user. The first five follow from rules that README.md or
NOTES.md gives.

1. **Should the ring rule cover a nitrogen that two rings share?** Canthin-6-one isn't found in
   canthin-6-one if one tool draws only single and double bonds, and another draws `:` in all but the
   lactam ring. Each of these finds only itself, with `DONE t 1 0`:

       O,C,C,C,C,N,C,C,C,C,N,C,C,C,C,C,C/0=1,1-2,1-10,2=3,3-4,4=5,4-9,5-6,6=7,7-8,8=9,8-16,9-10,10-11,11=12,11-16,12-13,13=14,14-15,15=16
       O,C,C,C,C,N,C,C,C,C,N,C,C,C,C,C,C/0=1,1-2,1-10,2=3,3-4,4:5,4:9,5:6,6:7,7:8,8:9,8:16,9:10,10:11,11:12,11:16,12:13,13:14,14:15,15:16

   Atom 10 scores 2 in the first and 1 in the second, so the lactam ring is aromatic only in the first.
   The rule's two known limits are just as silent. Guaiazulene's two drawings miss each other, and
   README.md's fragment for "an acid, an ester or an amide" misses coumarin.
2. **Should a `RESUME` be told that the work limit or the collection has changed?** It can lose easy
   hits with later names, which going by name alone wouldn't. Add the ticket's acetic acid, acetone and
   formic acid, and break off `C,O/0=1` after the first. Restart with `--work-limit 3`. `RESUME` then
   gives `UNCHECKED t acetone` and `DONE t 0 1`, though formic acid is still an easy hit. Naming a
   stubborn near miss does the same with nothing changed. With hydrogens drawn, stearic acid resumed
   after `arachidic acid` gave `DONE t 0 0`, where the ticket's words would give `stearic acid`. This
   bears on the open question in NOTES.md.
3. **Is it acceptable that drawn hydrogens leave a true match unchecked?** NOTES.md speaks only of near
   misses. A stearate ester was `UNCHECKED` in 1-arachidoyl-3-stearoylglycerol at the default limit.
   With `C!` in place of the fragment's hydrogens, it's a hit. Repeated pieces are stubborn too: eleven
   separate hydroxyls leave rutin, which has ten, unchecked.
4. **Should every `SEARCH` be resumable?** A graph of 31,999 bytes is accepted, but its `RESUME` with a
   name of 905 bytes gets `BYE line_too_long`. No real fragment is likely to be that long.
5. **Should a search keep its pace during an import on its own connection?** One that takes 0.9 s alone
   took up to 4.8 s among a stream of `ADD`s, and a slower disk may make that worse.
6. **Should README.md say to stop the server before replacing its data folder?** With the folder swapped
   for a copy, `ADD` still got `OK`, but went to the old folder, and nothing was logged. Also, a data
   file that was cut in half after a crash opened with 238 of its 500 compounds, and just a line in the
   log. After a clean stop, the same cut is refused.

## 2027-01-07, a second review, at 9df7a26
**One small bug, in how time is shared.** No wrong result, lost data or panic was found.

### Bug: a connection with 16 searches gets three times its share
- **Input.** Send `ADD C,C,O/0-1,1-2 ethanol 0`, and so on up to `ethanol 99999`. On one connection, send
  `SEARCH t0 20 N`. On another, send the same search under 16 tags. Send each again at its `DONE`, and
  count each connection's `DONE`s for 15 seconds.
- **The right answer.** The counts are about equal. README.md says of the core: "Each connection gets an
  equal share of it, which its searches divide among them."
- **What it did.** They were 89 and 288, 101 and 320, and 76 and 256 in three runs, whichever connected
  first. With one search on each, they were 173 and 173.

How unequal it is depends on the work. It was about 1.7 to 1 on a mix of plant compounds, and often
about even on steroid skeletons. The worst was a stubborn search that takes 1.3 s alone. Beside four
connections with 16 such searches each, it took 12 to 23 s, where an equal share would give 6.5 s.

### What was tried
All of this ran against the built server, in places that the first review didn't list.
- The three earlier releases, built from the history. Their data, of 60,000 compounds and left by a
  kill, opened whole, and the first's did after 25 more kills at or just after startup. The last two
  gave today's very lines for 1,600 unmarked fragments, across four work limits, in about the same time.
- 24 plant compounds of up to 147 atoms besides hydrogen, such as tannic acid, a procyanidin and a
  saponin. Each was found in itself, in 50 pairs of numberings.
- 22,000 names in several scripts, some sharing their first 960 bytes. Their order and `RESUME` held
  after most were removed, and after a kill.
- Eight clients racing to add and remove one name, 500 times. Some 890,000 changes, with 12 kills,
  several while the log was being rewritten, and six handovers by `STET_TAKE_OVER`.
- Imports with a blank line, Latin-1 or a long line in the middle, whose `OK`s matched what was saved.
- Requests split across a working search or a stalled reader, a search that outlasts the idle timeout,
  floods of the largest requests, a full listener, and odd values for each flag.
- A search that runs out of memory beside other clients, and a restart with memory full.

### For the owner to decide
Each of these was seen, and could hurt a user.

1. **Should a `~` be able to lose a hit?** This finds quercetin:

       O,C,C,C,O,C,C,C,C,C,C/0=1,1-2,1-10,2=3,3-4,4-5,5:6,5:10,6:7,7:8,8:9,9:10

   A chemist who wants flavanones too would loosen `2=3` to `2~3`. That finds naringenin, and silently
   drops quercetin. It's the limit that README.md gives, and drawing `~` for the ring's single bonds too
   finds both. Likewise, benzoquinone's ring isn't found in juglone, where one of its bonds is aromatic.
2. **Should README.md tell a tool's author to grant only the credit that the tool will read promptly?**
   One that granted 1,000,000 and then took five hits a second was reset, with no `BYE`, after 1,488 of
   200,600. At twenty a second it got them all. NOTES.md speaks only of a client that reads nothing.
   One that sent 200,000 `GET`s before reading any reply stalled, and was reset after a minute.
3. **Should README.md say that a waiting search keeps removed compounds in memory?** With
   `STET_MEMORY=64000000`, removing 40,000 compounds and adding them again works. With one search
   waiting for credit, every `REMOVE` got `OK`, and then 9,247 of the `ADD`s got `ERR not_saved`. They
   were accepted once it was canceled.
4. **Should names that look alike be one name?** `caféine` with its accent as one character, as two, and
   with a no-break space at the end are three compounds, since names are compared byte by byte.
