# Notes

## Open questions
- **How do compounds get into the collection?** The spec doesn't say. Clients add and remove them over
  the same connection that they search on, and the server saves them.
- **Who may change the collection?** The spec names no users, so there's no sign-in. Anyone who can
  reach the port can add and remove compounds.
- **What does "contain" mean for aromatic rings, hydrogens, charges and stereochemistry?** Graphs are
  compared as they're drawn. An aromatic bond matches only an aromatic bond, a hydrogen counts only if
  it's listed as an atom, and there are no charges or stereocenters. So the tools have to draw
  compounds and fragments by the same conventions. If they draw a ring with alternating single and
  double bonds, catechol drawn one way isn't found in catechol drawn the other, and nothing warns of
  it. The server could instead recognize such rings as aromatic.
- **Will the tools draw hydrogens?** If so, near misses are often unchecked, since each way to swap
  a carbon's hydrogens is tried. Stearic acid leaves arachidic acid unchecked at the default work
  limit. The matcher could learn to skip those swaps, which would change what a step is.
- **Should a search go on after the client closes its sending side?** Today it's canceled, so a
  script that pipes in a `SEARCH` may get just some hits, or none, and no `DONE`. If it went on, a
  search whose client has gone could run until its next result.
- **Should a search's memory be limited?** Today it isn't. Sixteen searches that each postponed
  20,000 compounds took 210 MB, so a million could take 10 GB. A limit would mean that stubborn
  compounds beyond it are decided at once, ahead of easy matches, or listed as unchecked.

## Rules that must always hold
1. Every hit maps my fragment onto distinct atoms of the compound, with the right elements and bonds.
2. The quick screen never discards a compound that contains my fragment.
3. When a search is done, every compound that contains my fragment has been listed, as a hit or, if it
   was abandoned at the work limit, as unchecked. Every abandoned compound is listed, and no other is
   called unchecked.
4. No compound appears twice in one search.
5. I'm never sent more results than I've granted credit for.
6. A stubborn compound doesn't hold up the easy matches behind it, or anybody's other requests.
7. A compound that the server said it added is still there after a crash, and one that it said it
   removed is still gone.
8. A search that I keep granting credit to ends. Nothing of it follows its `DONE` or my `CANCEL`.

## Other rules
- The compound may have more bonds among the matched atoms than the fragment has, so a chain is found
  in a ring. A fragment may be in several unconnected pieces.
- A compound that contains the fragment in several places gets one hit, with one of those places.
- A compound is its name, which is compared byte by byte. The same graph under two names is two
  compounds, since stereoisomers share a graph.
- A name can't have a control character, or begin or end with a space.
- Easy hits come in order of name. Postponed compounds follow, as each is decided, and the unchecked
  ones come last. The work limit counts steps and not time, so the same search gives the same results.
- A search sees the collection as it was when the search began. So a hit may name a compound that has
  since been removed or replaced, while `GET` shows the collection as it is now.
- A search that's out of credit works until it has one more result, and then waits.
- The searches on a connection get about equal shares of its time, however stubborn their compounds
  are. Its waiting requests get as much time as all of those together.
- A connection whose first line looks like an HTTP request, such as `GET x HTTP/1.1`, is closed
  without a reply.
- Closing the connection, or just its sending side, cancels its searches.
- A request has 30 seconds to arrive in full, even while a search is working, or the client gets
  `BYE idle`. A client that reads nothing for a minute while output is waiting is disconnected.
