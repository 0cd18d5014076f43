// One search of the collection, which advances in short turns. Every compound gets a first turn, in
// order of name. Those that need more are set aside, and then take turns until each is decided or
// reaches the work limit. The ones that reached it are listed last.
//
// A resumed search lists the same things in the same order, from just after the named compound. The
// compounds before that one get their turns too, since those that were set aside may still be owed.
//
// The `Agenda` says which compound is next, a `Candidate` is one compound's comparison, and the
// `Bookmark` says which results a resumed search leaves out.
import ./agenda { Agenda }
import ./bookmark { Bookmark }
import ./candidate { Candidate }
import ./collection { Name }
import ./comparison { Comparison }
import ./effort { costliest_turn, effort_per_atom, effort_per_finding, effort_per_turn }
import ./query { Finding, Query, steps_per_turn }

pub type Search {
  pub readonly query: Query,
  pub readonly effort: Size = 0,  // What its turns have cost so far, in steps.
  bookmark: Bookmark,
  agenda: Agenda,
  pub readonly reported: ProofOnly<List<Name>> = proof_only([]),
}
  claim identical(@agenda.query, @query) and @bookmark.is_right_for(@query)

  // Nothing else begins until it's known where the search resumes.
  claim if @bookmark is :unplaced(_) { @agenda.is_untouched() and @reported == [] }

  // Every compound that it may abandon is owed.
  claim if @query.resumes_after is some(last) and @bookmark.is_among_unchecked(@query) {
    every name: Name {
      if @agenda.has(name) { name > last }
    }
  }

  // A compound that's owed is either reported or still on the agenda, and never both.
  claim every name: Name {
    @reported.has(name) == (@query.is_owed(name) and not @agenda.has(name))
  }

  // The results come in order, with none skipped.
  claim every name in @reported {
    every other: Name {
      if @query.is_owed(other) and @query.comes_before(other, name) { @reported.has(other) }
    }
  }

pub fn Search.new(take query: Query) -> Search {
  claim identical(result.query, old query) and result.reported == []

  Search { bookmark: Bookmark(query), agenda: Agenda(query), query }
}

pub fn Search.is_done(self) -> Bool {
  // No compound that contains the fragment, or that was abandoned, is left out, unless the search
  // resumed past it.
  claim if result {
    every name: Name { @reported.has(name) or not @query.is_owed(name) }
  }

  @agenda.is_finished()
}

// A limit on the turns that the search still needs.
pub spec fn Search.turns_left(self) -> Int {
  claim result >= 0

  @bookmark.turns_left(@query) + @agenda.turns_left()
}

// Works on one compound, and returns what there is to report of it, if anything.
pub fn Search.take_turn(edit self) -> Finding? {
  claim identical(@query, old @query)
  claim if result is some(finding) {
    @query.is_right(finding)
      and not (old @reported).has(finding.name)
      and @query.is_next(old @reported, finding.name)
      and @reported == old @reported + [finding.name]
  } else {
    @reported == old @reported
  }

  // The search ends.
  claim terminates
  claim if (old self).is_done() {
    @is_done() and result is none
  } else {
    @turns_left() < (old self).turns_left()
  }

  // A turn is short, and no compound gets a second until all have had their first, apart from the
  // one that a resumed search names.
  claim Comparison.run_until.calls.size <= 1
  claim before Comparison.run_until(begun, step_limit) {
    step_limit <= min(begun.steps + steps_per_turn, old @query.work_limit)
      and (begun.steps == 0
        or (old @agenda).sweep.stage is :finished
        or ((old @bookmark) is :unplaced(named) and identical(begun, named.comparison)))
  }

  // Every turn counts for something, and none for much more than its steps.
  claim old @effort < @effort <= old @effort + costliest_turn

  @effort += effort_per_turn
  if @bookmark is :unplaced(_) {
    @bookmark.take_turn(@query, edit @effort)
    if @bookmark.is_among_unchecked(@query) { @agenda.skip_earlier_names() }
    return none
  }

  // The calls that every compound goes through are `inline`, which saves some 3% of a search.
  finding = match take try @agenda.take_next(@query) {
    :unscreened(name, compound) => {
      @effort += effort_per_atom * compound.counted.atoms.size
      candidate = try Candidate.screen(@query, name, compound)
      try compare(candidate, @query, @bookmark, edit @agenda, edit @effort)
    }
    :postponed(candidate) => try compare(candidate, @query, @bookmark, edit @agenda, edit @effort)
    :abandoned(name) => Finding { name, verdict: :unchecked }
  }

  @effort += effort_per_finding
  @reported = proof_only(@reported + [finding.name])
  finding
}

// Gives a candidate its turn. Returns its hit, unless that was sent before the search broke off, or
// puts it back on the agenda if it's undecided.
inline fn compare(
  take candidate: Candidate,
  query: Query,
  bookmark: Bookmark,
  edit agenda: Agenda,
  edit effort: Size,
) -> Finding? {
  proved require identical(agenda.query, query) and candidate.is_under_way(query)
  proved require agenda.is_due(candidate.name, candidate.comparison.steps)
  proved require bookmark.is_right_for(query) and bookmark is not :unplaced(_)
  claim identical(agenda.query, query)
  claim if result is some(finding) {
    identical(agenda, old agenda)
      and finding.name == old candidate.name
      and query.is_right(finding)
      and query.is_owed(finding.name)
      and agenda.has_nothing_before(finding.name)
  } else {
    agenda.has_taken_back(old agenda, old candidate.name)
      or (identical(agenda, old agenda) and not query.is_owed(old candidate.name))
  }

  claim agenda.turns_left()
    <= (old agenda).turns_left() + query.work_limit - old candidate.comparison.steps

  match take candidate.take_turn(query, edit effort) {
    :hit(atoms, rank) => if not bookmark.has_passed(rank, candidate.name) {
      proof agenda.finds_hits_in_order(candidate.name)
      return Finding { name: candidate.name, verdict: :hit(atoms) }
    }
    :ruled_out => {}
    :postponed => agenda.postpone(candidate)
    :abandoned => agenda.abandon(candidate.name)
  }

  none
}
