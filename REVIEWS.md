# Reviews

## 2027-01-07, at 7ded09b
**No bug found.**

### What was tried
All of this ran against the built server.
- 2,000 random fragments with marks, at four work limits, against a separately written model of the
  ring rule and of a match. Twenty plant compounds, renumbered, with and without hydrogens.
- Some 6,500 `RESUME`s, after easy, postponed and unchecked results. Each gave exactly the rest.
- Malformed and odd requests, the edges of the limits, a `REMOVE` cut off in its name, a closed sending
  side, the timeouts, and a client that stops reading and then resumes.
- A million compounds, corrections under 300 open searches, a shutdown in mid-search, and new clients
  beside 3,200 stubborn searches.
- Kills while 20 clients added and removed, full memory, a data file that can't grow, damaged and
  replaced data files, and a second server on the same folder, also through a link.

### For the owner to decide
Each of these was seen, and could hurt a user. The first five follow from rules that README.md or
NOTES.md gives.

1. **Should the ring rule cover a nitrogen that two rings share?** Canthin-6-one isn't found in
   canthin-6-one if one tool draws only single and double bonds, and another draws `:` in all but the
   lactam ring. Each of these finds only itself, with `DONE t 1 0`:

       O,C,C,C,C,N,C,C,C,C,N,C,C,C,C,C,C/0=1,1-2,1-10,2=3,3-4,4=5,4-9,5-6,6=7,7-8,8=9,8-16,9-10,10-11,11=12,11-16,12-13,13=14,14-15,15=16
       O,C,C,C,C,N,C,C,C,C,N,C,C,C,C,C,C/0=1,1-2,1-10,2=3,3-4,4:5,4:9,5:6,6:7,7:8,8:9,8:16,9:10,10:11,11:12,11:16,12:13,13:14,14:15,15:16

   Atom 10 scores 2 in the first and 1 in the second, so the lactam ring is aromatic only in the first.
   The rule's two known limits are just as silent. Guaiazulene's two drawings miss each other, and
   README.md's fragment for "an acid, an ester or an amide" misses coumarin.
2. **Should a `RESUME` be told that the work limit or the collection has changed?** It can lose easy
   hits with later names, which going by name alone wouldn't. Add the ticket's acetic acid, acetone and
   formic acid, and break off `C,O/0=1` after the first. Restart with `--work-limit 3`. `RESUME` then
   gives `UNCHECKED t acetone` and `DONE t 0 1`, though formic acid is still an easy hit. Naming a
   stubborn near miss does the same with nothing changed. With hydrogens drawn, stearic acid resumed
   after `arachidic acid` gave `DONE t 0 0`, where the ticket's words would give `stearic acid`. This
   bears on the open question in NOTES.md.
3. **Is it acceptable that drawn hydrogens leave a true match unchecked?** NOTES.md speaks only of near
   misses. A stearate ester was `UNCHECKED` in 1-arachidoyl-3-stearoylglycerol at the default limit.
   With `C!` in place of the fragment's hydrogens, it's a hit. Repeated pieces are stubborn too: eleven
   separate hydroxyls leave rutin, which has ten, unchecked.
4. **Should every `SEARCH` be resumable?** A graph of 31,999 bytes is accepted, but its `RESUME` with a
   name of 905 bytes gets `BYE line_too_long`. No real fragment is likely to be that long.
5. **Should a search keep its pace during an import on its own connection?** One that takes 0.9 s alone
   took up to 4.8 s among a stream of `ADD`s, and a slower disk may make that worse.
6. **Should README.md say to stop the server before replacing its data folder?** With the folder swapped
   for a copy, `ADD` still got `OK`, but went to the old folder, and nothing was logged. Also, a data
   file that was cut in half after a crash opened with 238 of its 500 compounds, and just a line in the
   log. After a clean stop, the same cut is refused.
