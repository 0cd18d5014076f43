// One search of the collection, which advances in short turns. Every compound gets a first turn, in
// order of name. Those that need more are set aside, and then take turns until each is decided or
// reaches the work limit.
import ./collection { Collection, Name }
import ./comparison { Comparison }
import ./molecule { Molecule }
import ./plan { Plan }
import ./screen { Screen }

// Most comparisons take a few hundred steps.
const steps_per_turn = 5_000

// The most steps that one comparison may take.
pub type WorkLimit = Int where 1 <= it <= 1_000_000_000_000

pub type Verdict = hit(atoms: List<Int>) | unchecked
pub data Finding { name: Name, verdict: Verdict }

data Candidate { name: Name, comparison: Comparison }

pub type Search {
  // This is the collection as it was when the search began, so later changes don't disturb it.
  pub readonly collection: Frozen<Collection>,
  pub readonly work_limit: WorkLimit,
  screen: Screen,
  plan: Frozen<Plan>,
  last_begun: Name? = none,
  has_begun_all: Bool = false,
  postponed: Deque<Candidate> = Deque(),
}

pub fn Search.new(
  collection: Frozen<Collection>,
  fragment: Frozen<Molecule>,
  work_limit: WorkLimit,
) -> Search {
  Search { collection, work_limit, screen: Screen(fragment), plan: Frozen.of(Plan(fragment)) }
}

pub fn Search.is_done(self) -> Bool { @has_begun_all and @postponed.is_empty() }

// Works on one compound, and returns what there is to report of it, if anything.
pub fn Search.take_turn(edit self) -> Finding? {
  var candidate = try if @has_begun_all { @postponed.pop_front() } else { @begin_next() }
  edit comparison = candidate.comparison
  verdict = match comparison.run_until(min(comparison.steps + steps_per_turn, @work_limit)) {
    :found(atoms) => Verdict.hit(atoms)
    :absent => return none
    :undecided if comparison.steps >= @work_limit => Verdict.unchecked
    :undecided => {
      @postponed.push_back(candidate)
      return none
    }
  }

  Finding { name: candidate.name, verdict }
}

// Moves on to the next compound, and returns it if it passes the screen.
fn Search.begin_next(edit self) -> Candidate? {
  (name, compound) = @collection.first_after(@last_begun) else {
    @has_begun_all = true
    return none
  }

  @last_begun = name
  if not @screen.admits(compound.value) { return none }
  Candidate { name, comparison: Comparison(@plan, compound) }
}
