# Notes

## Open questions
- **How do compounds get into the collection?** The spec doesn't say. Clients add and remove them over
  the same connection that they search on, and the server saves them.
- **Who may change the collection?** The spec names no users, so there's no sign-in. Anyone who can
  reach the port can add and remove compounds.
- **What does "contain" mean for aromatic rings, hydrogens, charges and stereochemistry?** Graphs are
  compared as they're drawn. An aromatic bond matches only an aromatic bond, a hydrogen counts only if
  it's listed as an atom, and there are no charges or stereocenters. So the tools have to draw
  compounds and fragments by the same conventions.

## Rules that must always hold
1. Every hit maps my fragment onto distinct atoms of the compound, with the right elements and bonds.
2. The quick screen never discards a compound that contains my fragment.
3. When a search is done, every compound that contains my fragment has been listed, as a hit or, if it
   was abandoned at the work limit, as unchecked. Every abandoned compound is listed, and no other is
   called unchecked.
4. No compound appears twice in one search.
5. I'm never sent more results than I've granted credit for.
6. A stubborn compound doesn't hold up the easy matches behind it, or anybody's other requests.
7. A compound that the server said it added is still there after a crash, and one that it said it
   removed is still gone.
8. A search that I keep granting credit to ends. Nothing of it follows its `DONE` or my `CANCEL`.

## Other rules
- The compound may have more bonds among the matched atoms than the fragment has, so a chain is found
  in a ring. A fragment may be in several unconnected pieces.
- A compound that contains the fragment in several places gets one hit, with one of those places.
- A compound is its name, which is compared byte by byte. The same graph under two names is two
  compounds, since stereoisomers share a graph.
- A name can't have a control character, or begin or end with a space.
- Easy hits come in order of name. Postponed compounds follow, as each is decided, and the unchecked
  ones come last. The work limit counts steps and not time, so the same search gives the same results.
- A search sees the collection as it was when the search began. So a hit may name a compound that has
  since been removed or replaced, while `GET` shows the collection as it is now.
- A search that's out of credit works until it has one more result, and then waits.
- Closing the connection, or just its sending side, cancels its searches.
- A request has 30 seconds to arrive in full, even while a search is working, or the client gets
  `BYE idle`. A client that reads nothing for a minute while output is waiting is disconnected.
