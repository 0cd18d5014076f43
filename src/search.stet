// One search of the collection, which advances in short turns. Every compound gets a first turn, in
// order of name. Those that need more are set aside, and then take turns until each is decided or
// reaches the work limit. The ones that reached it are listed last.
import ./collection { Collection, Name, comes_after }
import ./comparison { Comparison }
import ./molecule { Molecule, is_match }
import ./plan { Plan }
import ./screen { Screen }

// Most comparisons take a few hundred steps.
const steps_per_turn = 5_000

// The most steps that one comparison may take.
pub type WorkLimit = Int where 1 <= it <= 1_000_000_000_000

pub type Verdict = hit(atoms: List<Int>) | unchecked
pub data Finding { name: Name, verdict: Verdict }

data Candidate { name: Name, comparison: Comparison }

pub type Search {
  // This is the collection as it was when the search began, so later changes don't disturb it.
  pub readonly collection: Frozen<Collection>,
  pub readonly work_limit: WorkLimit,
  screen: Screen,
  plan: Frozen<Plan>,
  last_begun: Name? = none,
  has_begun_all: Bool = false,
  undecided: Deque<Candidate> = Deque(),  // The first of these gets the next turn.
  abandoned: Deque<Name> = Deque(),       // These are reported once no compound is undecided.
  pub readonly reported: ProofOnly<List<Name>> = proof_only([]),
}
  claim identical(@screen.fragment, @plan.fragment)
  claim every candidate in @undecided.items() {
    identical(candidate.comparison.plan, @plan)
      and candidate.comparison.is_undecided()
      and identical(@collection.compounds.get(candidate.name), some(candidate.comparison.compound))
  }

  claim every name in @abandoned.items() { @collection.compounds.has(name) }

  // A compound is either yet to begin, undecided, abandoned or reported, and never two of those.
  claim @abandoned.items().all_distinct(name => name)
  claim @undecided.items().all_distinct(candidate => candidate.name)
  claim every candidate in @undecided.items() {
    not comes_after(candidate.name, @last_begun)
      and not @reported.has(candidate.name)
      and not @abandoned.items().has(candidate.name)
  }
  claim every name in @abandoned.items() {
    not comes_after(name, @last_begun) and not @reported.has(name)
  }
  claim every name in @reported { not comes_after(name, @last_begun) }

  // If it's none of them, it doesn't contain the fragment.
  claim every name: Name {
    if @has_begun_all or not comes_after(name, @last_begun) {
      @reported.has(name)
        or @is_ruled_out(name)
        or @abandoned.items().has(name)
        or any candidate in @undecided.items() { candidate.name == name }
    }
  }

pub spec fn Search.fragment(self) -> Molecule { @plan.fragment.value }

pub spec fn Search.is_ruled_out(self, name: Name) -> Bool {
  if @collection.compounds.get(name) is some(compound) { compound.lacks(@fragment()) } else { true }
}

// Whether a finding names a compound of the collection, and if it's a hit, has a match in that one.
pub spec fn Search.is_right(self, finding: Finding) -> Bool {
  @collection.compounds.get(finding.name) is some(compound)
    and if finding.verdict is :hit(atoms) { is_match(@fragment(), compound.value, atoms) }
}

pub spec fn Search.asks_same_as(self, other: Search) -> Bool {
  identical(@collection, other.collection) and identical(@fragment(), other.fragment())
}

pub fn Search.new(
  collection: Frozen<Collection>,
  fragment: Frozen<Molecule>,
  work_limit: WorkLimit,
) -> Search {
  claim identical(result.collection, collection) and identical(result.fragment(), fragment.value)
  claim result.reported == []

  Search { collection, work_limit, screen: Screen(fragment), plan: Frozen.of(Plan(fragment)) }
}

pub fn Search.is_done(self) -> Bool {
  // No compound that contains the fragment is left out.
  claim if result {
    every name: Name { @reported.has(name) or @is_ruled_out(name) }
  }

  @has_begun_all and @undecided.is_empty() and @abandoned.is_empty()
}

// Works on one compound, and returns what there is to report of it, if anything.
pub fn Search.take_turn(edit self) -> Finding? {
  claim @asks_same_as(old self)
  claim if result is some(finding) {
    @is_right(finding)
      and not (old @reported).has(finding.name)
      and @reported == old @reported + [finding.name]
  } else {
    @reported == old @reported
  }

  if not @has_begun_all and not @begin_next() { return none }

  var candidate = @undecided.pop_front() else {
    name = try @abandoned.pop_front()
    @reported = proof_only(@reported + [name])
    return Finding { name, verdict: :unchecked }
  }

  edit comparison = candidate.comparison
  match comparison.run_until(min(comparison.steps + steps_per_turn, @work_limit)) {
    :found(atoms) => {
      @reported = proof_only(@reported + [candidate.name])
      return Finding { name: candidate.name, verdict: :hit(atoms) }
    }
    :absent => {}
    :undecided if comparison.steps >= @work_limit => @abandoned.push_back(candidate.name)
    :undecided => @undecided.push_back(candidate)
  }

  none
}

// Moves on to the next compound. If it passes the screen, this puts it ahead of those that were set
// aside, and returns true.
fn Search.begin_next(edit self) -> Bool {
  claim @asks_same_as(old self) and @reported == old @reported

  (name, compound) = @collection.first_after(@last_begun) else {
    @has_begun_all = true
    return false
  }

  @last_begun = name
  if not @screen.admits(compound.value) { return false }
  @undecided.push_front(Candidate { name, comparison: Comparison(@plan, compound) })
  true
}
