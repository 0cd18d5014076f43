// One search of the collection, which advances in short turns. Every compound gets a first turn, in
// order of name. Those that need more are set aside, and then take turns until each is decided or
// reaches the work limit. The ones that reached it are listed last.
import ./backtracking
import ./collection { Name, comes_after }
import ./comparison { Comparison }
import ./query { Finding, Query }

// Most comparisons take a few hundred steps.
const steps_per_turn = 5_000

data Candidate { name: Name, comparison: Comparison }

pub type Search {
  pub readonly query: Query,
  last_begun: Name? = none,
  has_begun_all: Bool = false,
  undecided: Deque<Candidate> = Deque(),  // The first of these gets the next turn.
  abandoned: Deque<Name> = Deque(),       // These are reported once no compound is undecided.
  pub readonly reported: ProofOnly<List<Name>> = proof_only([]),
}
  claim every candidate in @undecided.items() {
    identical(candidate.comparison.plan, @query.plan)
      and candidate.comparison.steps < @query.work_limit
      and @query.outlasts(candidate.name, candidate.comparison.steps)
      and identical(
        @query.collection.compounds.get(candidate.name),
        some(candidate.comparison.compound),
      )
  }

  claim every name in @abandoned.items() { @query.outlasts(name, @query.work_limit) }

  // A compound is either yet to begin, undecided, abandoned or reported, and never two of those.
  claim @abandoned.items().all_distinct(name => name)
  claim @undecided.items().all_distinct(candidate => candidate.name)
  claim every candidate in @undecided.items() {
    not comes_after(candidate.name, @last_begun)
      and not @reported.has(candidate.name)
      and not @abandoned.items().has(candidate.name)
  }
  claim every name in @abandoned.items() {
    not comes_after(name, @last_begun) and not @reported.has(name)
  }
  claim every name in @reported { not comes_after(name, @last_begun) }

  // If it's none of them, it doesn't contain the fragment.
  claim every name: Name {
    if @has_begun_all or not comes_after(name, @last_begun) {
      @reported.has(name)
        or @query.is_ruled_out(name)
        or @abandoned.items().has(name)
        or any candidate in @undecided.items() { candidate.name == name }
    }
  }

pub fn Search.new(take query: Query) -> Search {
  claim identical(result.query, old query) and result.reported == []

  Search { query }
}

pub fn Search.is_done(self) -> Bool {
  // No compound that contains the fragment is left out.
  claim if result {
    every name: Name { @reported.has(name) or @query.is_ruled_out(name) }
  }

  @has_begun_all and @undecided.is_empty() and @abandoned.is_empty()
}

// Works on one compound, and returns what there is to report of it, if anything.
pub fn Search.take_turn(edit self) -> Finding? {
  claim identical(@query, old @query)
  claim if result is some(finding) {
    @query.is_right(finding)
      and not (old @reported).has(finding.name)
      and @reported == old @reported + [finding.name]
  } else {
    @reported == old @reported
  }

  if not @has_begun_all and not @begin_next() { return none }

  var candidate = @undecided.pop_front() else {
    name = try @abandoned.pop_front()
    @reported = proof_only(@reported + [name])
    return Finding { name, verdict: :unchecked }
  }

  edit comparison = candidate.comparison
  match comparison.run_until(min(comparison.steps + steps_per_turn, @query.work_limit)) {
    :found(atoms) => {
      proof backtracking.answer_stays(
        @query.plan.value, comparison.compound.value, comparison.steps, @query.work_limit,
      )
      @reported = proof_only(@reported + [candidate.name])
      return Finding { name: candidate.name, verdict: :hit(atoms) }
    }
    :absent => {}
    :undecided if comparison.steps >= @query.work_limit => @abandoned.push_back(candidate.name)
    :undecided => @undecided.push_back(candidate)
  }

  none
}

// Moves on to the next compound. If it passes the screen, this puts it ahead of those that were set
// aside, and returns true.
fn Search.begin_next(edit self) -> Bool {
  claim identical(@query, old @query) and @reported == old @reported

  (name, compound) = @query.collection.first_after(@last_begun) else {
    @has_begun_all = true
    return false
  }

  @last_begun = name
  if not @query.screen.admits(compound.value) { return false }
  @undecided.push_front(Candidate { name, comparison: Comparison(@query.plan, compound) })
  true
}
