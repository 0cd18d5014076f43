# Notes

## Rules that must always hold
1. Every hit maps my fragment onto distinct atoms of the compound, with the right elements and bonds,
   as README.md's rule for aromatic rings counts them. It fits all of my marks, so a closed atom has no
   bond that I didn't draw, except to a hydrogen. A compound "contains" my fragment if any one place in
   it does all that.
2. The quick screen never discards a compound that contains my fragment.
3. When a search is done, every compound that contains my fragment has been listed, as a hit or, if it
   was abandoned at the work limit, as unchecked. Every abandoned compound is listed, no other is called
   unchecked, and no compound appears twice.
4. A search that I resume is still one search for rule 3, however often it breaks off, so long as the
   collection and the work limit stay the same. Even if they don't, I'm never sent the compound that I
   named.
5. I'm never sent more results than I've granted credit for.
6. A search that I keep granting credit to ends. Nothing of it follows its `DONE` or my `CANCEL`.
7. A compound that the server said it added is still there after a crash, and one that it said it
   removed is still gone, so long as its data isn't cut short, or replaced while it runs.
8. `GET` gives back the bonds that I drew, also after a restart.
9. Two drawings that have the same aromatic rings, and differ only along them, give the same results,
   as compounds or as fragments. A `~` is never just another drawing.
10. A stubborn compound doesn't hold up the easy matches behind it, or anybody's other requests. Nor
    does any graph within the limits, while its rings are recognized.
11. My connection gets about the same time as any other that's searching, however many searches either
    has open, easy or stubborn.
12. My searches get about half of my connection's time while my requests keep coming, however long
    each takes to save, and the requests get the rest. One that follows a quiet spell of 100 ms is
    answered at once.

## Other rules
- `H!` is allowed, and is closed like any other atom.
- An atom gets `bad_list` only if it's otherwise well formed, so `C|C|Xx` and `H|*` get
  `unknown_element`. If several atoms are malformed, the first decides.
- There are no charges or stereocenters.
- `GET` lists the bonds in order of their atoms, with each bond's lower atom first.
- A compound is its name, which is compared byte by byte. The same graph under two names is two
  compounds, since stereoisomers share a graph.
- A name can't have a control character, or begin or end with a space.
- A hit may name a compound that has been removed or replaced since its search began, while `GET` shows
  the collection as it is now.
- If a `RESUME` names a stubborn compound, that search sends nothing until it has compared that one
  again, since only then is it known whether I've had the easy hits. The `OK` comes at once.
- A `RESUME` has to fit in one line with its name, like any other request. If it ends with a space
  after the graph, it gets `bad_name`, as an `ADD` does.
- A search that's out of credit works until it has one more result, and then waits.
- After a gap that's shorter than a quiet spell, a request waits until the searches have had as long as
  the earlier ones took, so a tool that waits for each `OK` doesn't starve them either. A shutdown ends
  that wait. Waiting for a client to read counts for neither side.
- A connection that was idle is owed nothing for it, though it may make up 5 ms of the core that it
  missed, as between a `DONE` and its next `SEARCH`.
- A connection whose first line looks like an HTTP request, such as `GET x HTTP/1.1`, is closed
  without a reply.
- A request has 30 seconds to arrive in full, even while a search is working, or the client gets
  `BYE idle`.
