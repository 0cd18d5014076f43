// The compounds that a search has yet to finish with, and which of them gets the next turn. Every
// compound gets a first turn, in the sweep's order. Those that were postponed then take turns until
// none is left, and those that were abandoned come last.
import ./candidate { Candidate }
import ./collection { Name }
import ./query { Query, steps_per_turn }
import ./structure { Structure }
import ./sweep { Sweep }

pub type Agenda {
  pub readonly query: ProofOnly<Query>,
  pub readonly sweep: Sweep,
  pub readonly postponed: Deque<Candidate> = Deque(),
  pub readonly abandoned: Deque<Name> = Deque(),
}
  // A resumed search's sweep spreads out from the named compound, and no other goes back.
  claim if @query.resumes_after is some(last) {
    @sweep.highest is some(highest) and (@sweep.lowest else last) <= last <= highest
  } else {
    @sweep.lowest is none
  }

  // A compound is postponed after its first turn, and gets no other until the sweep has finished.
  claim every candidate in @postponed.items() {
    candidate.is_under_way(@query)
      and not @sweep.is_ahead(candidate.name)
      and candidate.comparison.steps >= steps_per_turn
      and (@sweep.stage is :finished or candidate.comparison.steps == steps_per_turn)
  }

  claim every j, later in @postponed.items() {
    every i in 0..j {
      takes_turn_before(@postponed.items()[i].name, @postponed.items()[i].comparison.steps, later)
    }
  }

  // The abandoned all reach the work limit in the same pass, so they're in order of name.
  claim every name in @abandoned.items() {
    @query.outlasts(name, @query.work_limit)
      and @query.rank(name) == @query.work_limit
      and not @sweep.is_ahead(name)
      and (@sweep.stage is :finished or @query.work_limit <= steps_per_turn)
  }

  claim every name in @abandoned.items() {
    every candidate in @postponed.items() {
      name < candidate.name and candidate.comparison.steps + steps_per_turn >= @query.work_limit
    }
  }

  claim every j, later in @abandoned.items() {
    every i in 0..j { @abandoned.items()[i] < later }
  }

// The postponed wait in order of their steps and then their names, at most one turn apart.
spec fn takes_turn_before(name: Name, steps: Int, other: Candidate) -> Bool {
  lead = other.comparison.steps - steps
  (lead == 0 and name < other.name) or (lead == steps_per_turn and other.name < name)
}

pub type Item = unscreened(Name, Frozen<Structure>) | postponed(Candidate) | abandoned(Name)

pub fn Agenda.new(query: Query) -> Agenda {
  claim identical(result.query, query) and result.is_untouched()
  claim every name: Name {
    result.has(name) == (query.collection.compounds.has(name) and query.resumes_after != name)
  }

  Agenda { query: proof_only(query), sweep: Sweep(query.resumes_after) }
}

pub fn Agenda.is_finished(self) -> Bool {
  claim if result {
    every name: Name { not @has(name) }
  }

  @sweep.stage is :finished and @postponed.is_empty() and @abandoned.is_empty()
}

// Takes out the compound whose turn it is. Returns none as the sweep ends, and when none is left.
pub fn Agenda.take_next(edit self, query: Query) -> Item? {
  proved require identical(query, @query)

  if @sweep.stage is not :finished {
    (name, compound) = try @sweep.next(query.collection)
    return :unscreened(name, compound)
  }

  if @postponed.pop_front() is some(candidate) { return :postponed(candidate) }
  :abandoned(try @abandoned.pop_front())
}

// Puts back the compound that has just had its turn, to get another.
pub fn Agenda.postpone(edit self, take candidate: Candidate) {
  @sweep.add_in_order(edit @postponed, candidate)
}

// Puts back the compound that has just had its turn, to be listed as unchecked.
pub fn Agenda.abandon(edit self, take name: Name) { @sweep.add_in_order(edit @abandoned, name) }

// Leaves out the compounds before the one that a resumed search names.
pub fn Agenda.skip_earlier_names(edit self) { @sweep.skip_going_back() }

// ## What the claims mean

pub spec fn Agenda.has(self, name: Name) -> Bool {
  (@query.collection.compounds.has(name) and @sweep.is_ahead(name))
    or @abandoned.items().has(name)
    or any candidate in @postponed.items() { candidate.name == name }
}

pub spec fn Agenda.is_untouched(self) -> Bool {
  @sweep.stage is :going_on and @postponed.is_empty() and @abandoned.is_empty()
}

// A limit on the turns that the compounds still need. Each takes at most one for each step of the
// work limit, and one more to be reported.
pub spec fn Agenda.turns_left(self) -> Int {
  claim result >= 0

  to_begin = @sweep.count_ahead(@query.collection) * (@query.work_limit + 1) + 1
  (if @sweep.stage is :finished { 0 } else { to_begin })
    + @postponed.items().sum(candidate => @query.work_limit - candidate.comparison.steps + 1)
    + @abandoned.size
}
