// One search of the collection, which advances in short turns. Every compound gets a first turn, in
// order of name. Those that need more are set aside, and then take turns until each is decided or
// reaches the work limit. The ones that reached it are listed last.
//
// A resumed search lists the same things in the same order, from just after the named compound. The
// compounds before that one get their turns too, since those that were set aside may still be owed.
import ./bookmark { Bookmark }
import ./candidate { Candidate }
import ./collection { Name }
import ./comparison { Comparison }
import ./effort { costliest_turn, effort_per_atom, effort_per_finding, effort_per_turn }
import ./query { Finding, Query, steps_per_turn }
import ./sweep { Sweep }

pub type Search {
  pub readonly query: Query,
  pub readonly effort: Size = 0,  // What its turns have cost so far, in steps.
  bookmark: Bookmark,
  sweep: Sweep,
  has_begun_all: Bool = false,
  undecided: Deque<Candidate> = Deque(),  // The first of these gets the next turn.
  abandoned: Deque<Name> = Deque(),       // These are reported once no compound is undecided.
  pub readonly reported: ProofOnly<List<Name>> = proof_only([]),
}
  claim every candidate in @undecided.items() { candidate.is_under_way(@query) }

  claim every name in @abandoned.items() { @query.outlasts(name, @query.work_limit) }

  // Only a compound that isn't easy has to wait, and it waits for all the ones that are.
  claim every candidate in @undecided.items() { not @query.is_easy(candidate.name) }
  claim every name in @abandoned.items() { not @query.is_easy(name) }
  claim every name in @reported {
    (@query.is_easy(name) or @has_begun_all)
      and if @query.outlasts(name, @query.work_limit) { @has_begun_all and @undecided.is_empty() }
  }

  // A compound is either yet to begin, undecided, abandoned or reported, and never two of those.
  claim @abandoned.items().all_distinct(name => name)
  claim @undecided.items().all_distinct(candidate => candidate.name)
  claim every candidate in @undecided.items() {
    not @sweep.is_ahead(candidate.name)
      and not @reported.has(candidate.name)
      and not @abandoned.items().has(candidate.name)
  }
  claim every name in @abandoned.items() { not @sweep.is_ahead(name) and not @reported.has(name) }
  claim every name in @reported { not @sweep.is_ahead(name) }

  // If it's none of them, it doesn't contain the fragment, or the search resumed past it.
  claim every name: Name {
    if @has_begun_all or not @sweep.is_ahead(name) {
      @reported.has(name)
        or not @query.is_owed(name)
        or @abandoned.items().has(name)
        or any candidate in @undecided.items() { candidate.name == name }
    }
  }

  // Nothing else begins until it's known where the search resumes.
  claim @bookmark.is_right_for(@query)
  claim if @bookmark is :unplaced(named) {
    @sweep.highest == named.name
      and @sweep.lowest == named.name
      and not @sweep.is_going_back
      and not @has_begun_all
      and @undecided.is_empty()
      and @abandoned.is_empty()
      and @reported == []
  }

  // It goes back only before the named compound, and every compound that it abandons is owed.
  claim if @sweep.lowest is some(lowest) {
    @query.resumes_after is some(last)
      and lowest <= last
      and not @bookmark.is_among_unchecked(@query)
  }

  claim if @query.resumes_after is some(last) {
    @sweep.highest is some(highest) and highest >= last
  }

  claim if @query.resumes_after is some(last) and @bookmark.is_among_unchecked(@query) {
    every candidate in @undecided.items() { candidate.name > last }
  }

  claim every name in @abandoned.items() {
    @query.is_owed(name) and @query.rank(name) == @query.work_limit
  }

  // The undecided wait in order of their steps and then their names, at most one round apart.
  claim every candidate in @undecided.items() {
    candidate.comparison.steps >= steps_per_turn
      and (@has_begun_all or candidate.comparison.steps == steps_per_turn)
  }

  claim every j, later in @undecided.items() {
    every i in 0..j { takes_turn_before(@undecided.items()[i], later) }
  }

  // The abandoned are in order of name, since they all reach the limit in the same round.
  claim every j, later in @abandoned.items() {
    every i in 0..j { @abandoned.items()[i] < later }
  }

  claim every name in @abandoned.items() {
    (@has_begun_all or @query.work_limit <= steps_per_turn)
      and every candidate in @undecided.items() {
        name < candidate.name and candidate.comparison.steps + steps_per_turn >= @query.work_limit
      }
  }

  // So the results come in order, with none skipped.
  claim every name in @reported {
    @query.is_owed(name) and every other: Name {
      if @query.is_owed(other) and @query.comes_before(other, name) { @reported.has(other) }
    }
  }

spec fn takes_turn_before(one: Candidate, other: Candidate) -> Bool {
  lead = other.comparison.steps - one.comparison.steps
  (lead == 0 and one.name < other.name) or (lead == steps_per_turn and other.name < one.name)
}

pub fn Search.new(take query: Query) -> Search {
  claim identical(result.query, old query) and result.reported == []

  Search { bookmark: Bookmark(query), sweep: Sweep(query.resumes_after), query }
}

pub fn Search.is_done(self) -> Bool {
  // No compound that contains the fragment, or that was abandoned, is left out, unless the search
  // resumed past it.
  claim if result {
    every name: Name { @reported.has(name) or not @query.is_owed(name) }
  }

  @has_begun_all and @undecided.is_empty() and @abandoned.is_empty()
}

// A limit on the turns that the search still needs. Each compound takes at most one for each step
// of the work limit, and one more to be reported.
pub spec fn Search.turns_left(self) -> Int {
  claim result >= 0

  to_begin = @sweep.count_ahead(@query.collection) * (@query.work_limit + 1) + 1
  (if @has_begun_all { 0 } else { to_begin })
    + @undecided.items().sum(candidate => @query.work_limit - candidate.comparison.steps + 1)
    + @abandoned.size
    + @bookmark.turns_left(@query)
}

// Works on one compound, and returns what there is to report of it, if anything.
pub fn Search.take_turn(edit self) -> Finding? {
  claim identical(@query, old @query)
  claim if result is some(finding) {
    @query.is_right(finding)
      and not (old @reported).has(finding.name)
      and @query.is_next(old @reported, finding.name)
      and @reported == old @reported + [finding.name]
  } else {
    @reported == old @reported
  }

  // The search ends.
  claim terminates
  claim if (old self).is_done() {
    @is_done() and result is none
  } else {
    @turns_left() < (old self).turns_left()
  }

  // A turn is short, and no compound gets a second until all have had their first, apart from the
  // one that a resumed search names.
  claim Comparison.run_until.calls.size <= 1
  claim before Comparison.run_until(begun, step_limit) {
    step_limit <= min(begun.steps + steps_per_turn, old @query.work_limit)
      and (begun.steps == 0
        or old @has_begun_all
        or ((old @bookmark) is :unplaced(named) and identical(begun, named.comparison)))
  }

  // Every turn counts for something, and none for much more than its steps.
  claim old @effort < @effort <= old @effort + costliest_turn

  @effort += effort_per_turn
  if @bookmark is :unplaced(_) {
    @bookmark.take_turn(@query, edit @effort)
    if @bookmark.is_among_unchecked(@query) { @sweep.skip_going_back() }
    return none
  }

  var candidate = if @has_begun_all {
    @undecided.pop_front() else return @report_abandoned()
  } else {
    (name, compound) = @sweep.next(@query.collection) else {
      @has_begun_all = true
      return none
    }

    @effort += effort_per_atom * compound.counted.atoms.size
    try Candidate.screen(@query, name, compound)
  }

  // The queues stay in order of name, so a compound that's met on the way back goes in front.
  is_lowest = @sweep.is_going_back and not @has_begun_all
  match take candidate.take_turn(@query, edit @effort) {
    :hit(atoms, rank) => {
      if @bookmark.has_passed(rank, candidate.name) { return none }

      // Whatever else is still owed comes later, so this is the next result.
      prove @query.is_owed(candidate.name) and not is_lowest
      prove every waiting in @undecided.items() {
        @query.comes_before(candidate.name, waiting.name)
      }

      prove every name in @abandoned.items() { @query.comes_before(candidate.name, name) }
      prove every name: Name {
        if not @has_begun_all and @sweep.is_ahead(name) and @query.is_owed(name) {
          @query.comes_before(candidate.name, name)
        }
      }

      prove every name: Name {
        if @query.is_owed(name) and @query.comes_before(name, candidate.name) {
          @reported.has(name)
        }
      }

      prove @query.is_next(@reported, candidate.name)
      @effort += effort_per_finding
      @reported = proof_only(@reported + [candidate.name])
      return Finding { name: candidate.name, verdict: :hit(atoms) }
    }
    :ruled_out => {}
    :abandoned => {
      prove @query.rank(candidate.name) == @query.work_limit
      prove @query.is_owed(candidate.name)
      if is_lowest {
        @abandoned.push_front(candidate.name)
      } else {
        @abandoned.push_back(candidate.name)
      }
    }
    :postponed => if is_lowest {
      @undecided.push_front(candidate)
    } else {
      @undecided.push_back(candidate)
    }
  }

  none
}

fn Search.report_abandoned(edit self) -> Finding? {
  proved require @has_begun_all and @undecided.is_empty()

  name = try @abandoned.pop_front()
  @effort += effort_per_finding
  @reported = proof_only(@reported + [name])
  Finding { name, verdict: :unchecked }
}
