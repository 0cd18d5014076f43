// A compound that has passed a search's screen, and is compared with its fragment a turn at a time.
import ./collection { Name }
import ./comparison { Comparison }
import ./effort { effort_per_atom }
import ./query { Finding, Query, steps_per_turn }
import ./structure { Structure }

pub data Candidate { name: Name, comparison: Comparison }

// What a turn made of a candidate. A hit's `rank` is its `Query.rank`.
pub type Outcome = hit(atoms: List<Int>, rank: Size) | ruled_out | postponed | abandoned

// Whether it holds its own compound's comparison, between two of its turns.
pub spec fn Candidate.is_under_way(self, query: Query) -> Bool {
  identical(@comparison.plan, query.plan)
    and identical(query.collection.compounds.get(@name), some(@comparison.compound))
    and query.outlasts(@name, @comparison.steps)
    and @comparison.steps < query.work_limit
    and @comparison.steps % steps_per_turn == 0
    and query.rank(@name) == query.rank_from(@name, @comparison.steps)
}

// Returns none if the screen discards the compound.
pub inline fn Candidate.screen(
  query: Query,
  take name: Name,
  compound: Frozen<Structure>,
) -> Candidate? {
  proved require identical(query.collection.compounds.get(name), some(compound))
  claim if result is some(candidate) {
    candidate.name == old name and candidate.comparison.steps == 0 and candidate.is_under_way(query)
  } else {
    query.is_ruled_out(old name)
  }

  if not query.screen.admits(compound.counted) { return none }
  Candidate { name, comparison: Comparison(query.plan, compound) }
}

// Adds what the turn cost to `effort`.
pub fn Candidate.take_turn(edit self, query: Query, edit effort: Size) -> Outcome {
  proved require @is_under_way(query)
  claim @name == old @name
  claim match result {
    :hit(atoms, rank) => query.is_right(Finding { name: @name, verdict: :hit(atoms) })
      and not query.is_ruled_out(@name)
      and rank == query.rank(@name) == old @comparison.steps
    :ruled_out => query.is_ruled_out(@name)
    :postponed =>
      @is_under_way(query) and @comparison.steps == old @comparison.steps + steps_per_turn
    :abandoned => query.outlasts(@name, query.work_limit)
      and query.rank(@name) == query.work_limit <= old @comparison.steps + steps_per_turn
  }

  steps_before = @comparison.steps
  progress = @comparison.run_until(min(steps_before + steps_per_turn, query.work_limit))
  effort += effort_per_atom * @comparison.compound.counted.atoms.size
  effort += @comparison.steps - steps_before

  proof if progress is not :undecided { query.stays_decided(@name, @comparison.steps) }
  match take progress {
    :found(atoms) => :hit(atoms, steps_before)
    :absent => :ruled_out
    :undecided => if @comparison.steps < query.work_limit { :postponed } else { :abandoned }
  }
}
