// One search of the collection, which advances in short turns. Every compound gets a first turn, in
// order of name. Those that need more are set aside, and then take turns until each is decided or
// reaches the work limit. The ones that reached it are listed last.
//
// A resumed search lists the same things in the same order, from just after the named compound. The
// compounds before that one get their turns too, since those that were set aside may still be owed.
import ./collection { Name }
import ./comparison { Comparison, Progress }
import ./query { Finding, Query, WorkLimit, steps_per_turn }
import ./sweep { Sweep }

// About how many steps the rest of a turn's work is worth.
const effort_per_turn = 20
const effort_per_atom = 2      // To screen a compound, and again to set up its comparison.
const effort_per_finding = 60  // This also keeps what one round sends small.

// For claims. It's the cost of a hit in the largest compound, with a turn's last step.
pub const costliest_turn = 9_080

data Candidate { name: Name, comparison: Comparison }

pub type Search {
  pub readonly query: Query,
  pub readonly effort: Size = 0,  // What its turns have cost so far, in steps.
  named: Comparison? = none,      // A resumed search finishes this first, to learn `named_delay`.
  named_delay: Size = 0,          // How many steps the named compound had had before its last turn.
  sweep: Sweep,
  has_begun_all: Bool = false,
  undecided: Deque<Candidate> = Deque(),  // The first of these gets the next turn.
  abandoned: Deque<Name> = Deque(),       // These are reported once no compound is undecided.
  pub readonly reported: ProofOnly<List<Name>> = proof_only([]),
}
  claim every candidate in @undecided.items() {
    identical(candidate.comparison.plan, @query.plan)
      and candidate.comparison.steps < @query.work_limit
      and @query.outlasts(candidate.name, candidate.comparison.steps)
      and identical(
        @query.collection.compounds.get(candidate.name),
        some(candidate.comparison.compound),
      )
  }

  claim every name in @abandoned.items() { @query.outlasts(name, @query.work_limit) }

  // Only a compound that isn't easy has to wait, and it waits for all the ones that are.
  claim every candidate in @undecided.items() { not @query.is_easy(candidate.name) }
  claim every name in @abandoned.items() { not @query.is_easy(name) }
  claim every name in @reported {
    (@query.is_easy(name) or @has_begun_all)
      and if @query.outlasts(name, @query.work_limit) { @has_begun_all and @undecided.is_empty() }
  }

  // A compound is either yet to begin, undecided, abandoned or reported, and never two of those.
  claim @abandoned.items().all_distinct(name => name)
  claim @undecided.items().all_distinct(candidate => candidate.name)
  claim every candidate in @undecided.items() {
    not @sweep.is_ahead(candidate.name)
      and not @reported.has(candidate.name)
      and not @abandoned.items().has(candidate.name)
  }
  claim every name in @abandoned.items() { not @sweep.is_ahead(name) and not @reported.has(name) }
  claim every name in @reported { not @sweep.is_ahead(name) }

  // If it's none of them, it doesn't contain the fragment.
  claim every name: Name {
    if @has_begun_all or not @sweep.is_ahead(name) {
      @reported.has(name)
        or @query.is_ruled_out(name)
        or @abandoned.items().has(name)
        or any candidate in @undecided.items() { candidate.name == name }
    }
  }

pub fn Search.new(take query: Query) -> Search {
  claim identical(result.query, old query) and result.reported == []

  name = query.resumes_after else return Search { query, sweep: Sweep(none) }
  compound = query.collection.compounds.get(name) else panic("a query's name is in its collection")
  named = if query.screen.admits(compound.counted) {
    Comparison(query.plan, compound)
  } else {
    none
  }

  Search { query, named, sweep: Sweep(name) }
}

pub fn Search.is_done(self) -> Bool {
  // No compound that contains the fragment, or that was abandoned, is left out.
  claim if result {
    every name: Name { @reported.has(name) or @query.is_ruled_out(name) }
  }

  @has_begun_all and @undecided.is_empty() and @abandoned.is_empty()
}

// A limit on the turns that the search still needs. Each compound takes at most one for each step
// of the work limit, and one more to be reported.
pub spec fn Search.turns_left(self) -> Int {
  claim result >= 0

  to_begin = @sweep.count_ahead(@query.collection) * (@query.work_limit + 1) + 1
  (if @has_begun_all { 0 } else { to_begin })
    + @undecided.items().sum(candidate => @query.work_limit - candidate.comparison.steps + 1)
    + @abandoned.size
}

// Works on one compound, and returns what there is to report of it, if anything.
pub fn Search.take_turn(edit self) -> Finding? {
  claim identical(@query, old @query)
  claim if result is some(finding) {
    @query.is_right(finding)
      and not (old @reported).has(finding.name)
      and @query.may_follow(old @reported, finding.name)
      and @reported == old @reported + [finding.name]
  } else {
    @reported == old @reported
  }

  // The search ends.
  claim terminates
  claim if (old self).is_done() {
    @is_done() and result is none
  } else {
    @turns_left() < (old self).turns_left()
  }

  // A turn is short, and no compound gets a second until all have had their first.
  claim Comparison.run_until.calls.size <= 1
  claim before Comparison.run_until(begun, step_limit) {
    step_limit <= min(begun.steps + steps_per_turn, old @query.work_limit)
      and (begun.steps == 0 or old @has_begun_all)
  }

  // Every turn counts for something, and none for much more than its steps.
  claim old @effort < @effort <= old @effort + costliest_turn

  @effort += effort_per_turn
  if @named is not none {
    @compare_named()
    return none
  }

  var candidate = if @has_begun_all {
    @undecided.pop_front() else return @report_abandoned()
  } else {
    (name, compound) = @sweep.next(@query.collection) else {
      @has_begun_all = true
      return none
    }

    @effort += effort_per_atom * compound.counted.atoms.size
    if not @query.screen.admits(compound.counted) { return none }
    Candidate { name, comparison: Comparison(@query.plan, compound) }
  }

  edit comparison = candidate.comparison
  steps_before = comparison.steps
  match compare(edit comparison, @query.work_limit, edit @effort) {
    :found(atoms) => {
      proof @query.stays_decided(candidate.name, comparison.steps)
      if @was_sent_before(candidate.name, steps_before) { return none }
      @effort += effort_per_finding
      @reported = proof_only(@reported + [candidate.name])
      return Finding { name: candidate.name, verdict: :hit(atoms) }
    }
    :absent => {
      proof @query.stays_decided(candidate.name, comparison.steps)
    }
    :undecided => {
      // Going back, each name is the lowest so far, and the queues have to stay in order of name.
      is_lowest = @sweep.is_going_back and not @has_begun_all
      if comparison.steps >= @query.work_limit {
        enqueue(edit @abandoned, candidate.name, is_lowest)
      } else {
        enqueue(edit @undecided, candidate, is_lowest)
      }
    }
  }

  none
}

// Gives a comparison one turn.
fn compare(edit comparison: Comparison, work_limit: WorkLimit, edit effort: Size) -> Progress {
  steps_before = comparison.steps
  progress = comparison.run_until(min(steps_before + steps_per_turn, work_limit))
  effort += effort_per_atom * comparison.compound.counted.atoms.size
    + comparison.steps
    - steps_before
  progress
}

fn enqueue<T>(edit queue: Deque<T>, take item: T, at_front: Bool) {
  if at_front { queue.push_front(item) } else { queue.push_back(item) }
}

// Finds out where the named compound was listed, since its name alone doesn't say.
fn Search.compare_named(edit self) {
  edit comparison = @named else return
  steps_before = comparison.steps
  match compare(edit comparison, @query.work_limit, edit @effort) {
    :found(_) => @named_delay = steps_before
    :absent => {}  // It was never listed, so it only marks a place among the easy hits.
    :undecided if comparison.steps < @query.work_limit => return
    :undecided => {
      // It was listed as unchecked, after every hit and everything with an earlier name.
      @named_delay = @query.work_limit
      @sweep.skip_going_back()
    }
  }

  @named = none
}

// Whether the search that broke off had sent a hit that was found after this delay.
fn Search.was_sent_before(self, name: Name, delay: Size) -> Bool {
  @query.resumes_after is some(last) and (delay, name[..]) <= (@named_delay, last[..])
}

fn Search.report_abandoned(edit self) -> Finding? {
  proved require @has_begun_all and @undecided.is_empty()

  name = try @abandoned.pop_front()
  @effort += effort_per_finding
  @reported = proof_only(@reported + [name])
  Finding { name, verdict: :unchecked }
}
