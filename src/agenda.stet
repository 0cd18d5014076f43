// The compounds that a search has yet to finish with, and which of them gets the next turn. Every
// compound gets a first turn, in the sweep's order. Those that were postponed then take turns until
// none is left, and those that were abandoned come last.
import ./candidate { Candidate }
import ./collection { Name }
import ./query { Query, steps_per_turn }
import ./structure { Structure }
import ./sweep { Sweep }

pub type Agenda {
  pub readonly query: ProofOnly<Query>,  // For claims. The search owns the real one.
  pub readonly sweep: Sweep,
  pub readonly postponed: Deque<Candidate> = Deque(),
  pub readonly abandoned: Deque<Name> = Deque(),
}
  // A resumed search's sweep spreads out from the named compound, and no other goes back.
  claim if @query.resumes_after is some(last) {
    @sweep.highest is some(highest) and (@sweep.lowest else last) <= last <= highest
  } else {
    @sweep.lowest is none
  }

  // A compound is postponed after its first turn, and gets no other until the sweep has finished.
  claim every candidate in @postponed.items() {
    candidate.is_under_way(@query)
      and not @sweep.is_ahead(candidate.name)
      and candidate.comparison.steps >= steps_per_turn
      and (@sweep.stage is :finished or candidate.comparison.steps == steps_per_turn)
  }

  claim every j, later in @postponed.items() {
    every i in 0..j {
      takes_turn_before(@postponed.items()[i].name, @postponed.items()[i].comparison.steps, later)
    }
  }

  // The abandoned all reach the work limit in the same pass, so they're in order of name.
  claim every name in @abandoned.items() {
    @query.outlasts(name, @query.work_limit)
      and @query.rank(name) == @query.work_limit
      and not @sweep.is_ahead(name)
      and (@sweep.stage is :finished or @query.work_limit <= steps_per_turn)
  }

  claim every name in @abandoned.items() {
    every candidate in @postponed.items() {
      name < candidate.name and candidate.comparison.steps + steps_per_turn >= @query.work_limit
    }
  }

  claim every j, later in @abandoned.items() {
    every i in 0..j { @abandoned.items()[i] < later }
  }

// The postponed wait in order of their steps and then their names, at most one turn apart.
spec fn takes_turn_before(name: Name, steps: Int, other: Candidate) -> Bool {
  lead = other.comparison.steps - steps
  (lead == 0 and name < other.name) or (lead == steps_per_turn and other.name < name)
}

pub type Item = unscreened(Name, Frozen<Structure>) | postponed(Candidate) | abandoned(Name)

pub fn Agenda.new(query: Query) -> Agenda {
  claim identical(result.query, query) and result.is_untouched()
  claim every name: Name {
    result.has(name) == (query.collection.compounds.has(name) and query.resumes_after != name)
  }

  Agenda { query: proof_only(query), sweep: Sweep(query.resumes_after) }
}

pub fn Agenda.is_finished(self) -> Bool {
  claim if result {
    every name: Name { not @has(name) }
  }

  @sweep.stage is :finished and @postponed.is_empty() and @abandoned.is_empty()
}

// Takes out the compound whose turn it is. Returns none as the sweep ends, and when none is left.
pub inline fn Agenda.take_next(edit self, query: Query) -> Item? {
  proved require identical(query, @query)
  claim identical(@query, old @query)
  claim match result {
    some(:unscreened(name, compound)) => @has_given_out(old self, name)
      and @is_due(name, 0)
      and identical(query.collection.compounds.get(name), some(compound))
      and @turns_left() + query.work_limit < (old self).turns_left()
    some(:postponed(candidate)) => @has_given_out(old self, candidate.name)
      and @is_due(candidate.name, candidate.comparison.steps)
      and candidate.is_under_way(query)
      and (old @sweep).stage is :finished
      and @turns_left() + query.work_limit - candidate.comparison.steps < (old self).turns_left()
    some(:abandoned(name)) => @has_given_out(old self, name)
      and @has_nothing_before(name)
      and query.outlasts(name, query.work_limit)
      and query.rank(name) == query.work_limit
      and @turns_left() < (old self).turns_left()
    none => (every name: Name { @has(name) == (old self).has(name) })
      and ((old self).is_finished() or @turns_left() < (old self).turns_left())
  }

  claim if (old self).is_finished() { @is_finished() and result is none }

  if @sweep.stage is not :finished {
    (name, compound) = try @sweep.next(query.collection)
    return :unscreened(name, compound)
  }

  if @postponed.pop_front() is some(candidate) { return :postponed(candidate) }
  :abandoned(try @abandoned.pop_front())
}

// Puts back the compound that has just had its turn, to get another.
pub fn Agenda.postpone(edit self, take candidate: Candidate) {
  proved require candidate.is_under_way(@query)
  proved require @is_due(candidate.name, candidate.comparison.steps - steps_per_turn)
  claim identical(@query, old @query) and @has_taken_back(old self, old candidate.name)
  claim @turns_left()
    == (old self).turns_left() + @query.work_limit - old candidate.comparison.steps + 1

  @sweep.add_in_order(edit @postponed, candidate)
}

// Puts back the compound that has just had its turn, to be listed as unchecked.
pub fn Agenda.abandon(edit self, take name: Name) {
  proved require @query.outlasts(name, @query.work_limit) and @query.rank(name) == @query.work_limit
  proved require any steps: Int {
    @is_due(name, steps) and steps + steps_per_turn >= @query.work_limit
  }

  claim identical(@query, old @query) and @has_taken_back(old self, old name)
  claim @turns_left() == (old self).turns_left() + 1

  @sweep.add_in_order(edit @abandoned, name)
}

// Leaves out the compounds before the one that a resumed search names.
pub fn Agenda.skip_earlier_names(edit self) { @sweep.skip_going_back() }

// ## What the claims mean

pub spec fn Agenda.has(self, name: Name) -> Bool {
  (@query.collection.compounds.has(name) and @sweep.is_ahead(name))
    or @abandoned.items().has(name)
    or any candidate in @postponed.items() { candidate.name == name }
}

// Whether it has all that `before` had, but for this compound.
pub spec fn Agenda.has_given_out(self, before: Agenda, name: Name) -> Bool {
  not @has(name) and every other: Name { before.has(other) == (@has(other) or other == name) }
}

pub spec fn Agenda.has_taken_back(self, before: Agenda, name: Name) -> Bool {
  before.has_given_out(self, name)
}

// Whether it's the turn of a compound that has been taken out, and has had this many steps.
pub spec fn Agenda.is_due(self, name: Name, steps: Int) -> Bool {
  not @has(name) and match @sweep.stage {
    :going_on => steps == 0 and @sweep.highest == name
    :going_back => steps == 0 and @sweep.lowest == name
    :finished => steps >= steps_per_turn
      and (every other in @postponed.items() { takes_turn_before(name, steps, other) })
      and every other in @abandoned.items() {
        other < name and steps + steps_per_turn >= @query.work_limit
      }
  }
}

// Whether every result that's still to come from the agenda follows this one.
pub spec fn Agenda.has_nothing_before(self, name: Name) -> Bool {
  every other: Name {
    if @has(other) and @query.is_owed(other) { @query.comes_before(name, other) }
  }
}

// A hit comes before all that's still owed. So a search finds its hits in the order of results.
pub proof fn Agenda.finds_hits_in_order(self, name: Name) {
  require @is_due(name, @query.rank(name)),
    @query.is_owed(name),
    @query.rank(name) < @query.work_limit
  claim @has_nothing_before(name)
}

pub spec fn Agenda.is_untouched(self) -> Bool {
  @sweep.stage is :going_on
    and @sweep.lowest == @query.resumes_after
    and @sweep.highest == @query.resumes_after
    and @postponed.is_empty()
    and @abandoned.is_empty()
}

// A limit on the turns that the compounds still need. Each takes at most one for each step of the
// work limit, and one more to be reported.
pub spec fn Agenda.turns_left(self) -> Int {
  claim result >= 0

  to_begin = @sweep.count_ahead(@query.collection) * (@query.work_limit + 1) + 1
  (if @sweep.stage is :finished { 0 } else { to_begin })
    + @postponed.items().sum(candidate => @query.work_limit - candidate.comparison.steps + 1)
    + @abandoned.size
}
