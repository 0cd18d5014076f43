// What a search was asked, and what a right answer to that is.
import ./backtracking { answer_stays, needs_more_than }
import ./collection { Collection, Name, Refusal }
import ./fragment { Fragment, is_match }
import ./plan { Plan }
import ./screen { Screen }

// Most comparisons take a few hundred steps.
pub const steps_per_turn = 5_000

// The most steps that one comparison may take.
pub type WorkLimit = Int where 1 <= it <= 1_000_000_000_000

pub type Query {
  // This is the collection as it was when the search began, so later changes don't disturb it.
  pub readonly collection: Frozen<Collection>,
  pub readonly work_limit: WorkLimit,
  pub readonly screen: Screen,
  pub readonly plan: Frozen<Plan>,
  pub readonly resumes_after: Name?,  // The last result of a search that broke off.
}
  claim identical(@screen.fragment, @plan.fragment)
  claim if @resumes_after is some(name) { @collection.compounds.has(name) }

pub type Verdict = hit(atoms: List<Int>) | unchecked
pub data Finding { name: Name, verdict: Verdict }

pub fn Query.new(
  collection: Frozen<Collection>,
  take fragment: Fragment,
  work_limit: WorkLimit,
  resumes_after: Name? = none,
) -> Query {
  claim fails == (resumes_after is some(name) and not collection.compounds.has(name))
  claim if succeeds {
    identical(result.collection, collection)
      and identical(result.fragment(), old fragment)
      and result.work_limit == work_limit
      and result.resumes_after == resumes_after
  }

  if resumes_after is some(name) and not collection.compounds.has(name) {
    fail Refusal.no_such_compound
  }

  wanted = Frozen.of(fragment)
  Query {
    collection,
    work_limit,
    screen: Screen(wanted),
    plan: Frozen.of(Plan(wanted)),
    resumes_after,
  }
}

pub spec fn Query.fragment(self) -> Fragment { @plan.fragment.value }

// Whether the compound doesn't contain the fragment, and the work limit is enough to find that out.
pub spec fn Query.is_ruled_out(self, name: Name) -> Bool {
  compound = @collection.compounds.get(name) else return true
  @fragment().is_absent_from(compound.counted) and not @outlasts(name, @work_limit)
}

// Whether the compound passes the screen, and is still undecided after this many steps.
pub spec fn Query.outlasts(self, name: Name, steps: Int) -> Bool {
  @collection.compounds.get(name) is some(compound)
    and @screen.is_met_by(compound.counted)
    and needs_more_than(@plan.value, compound.counted, steps)
}

pub proof fn Query.stays_decided(self, name: Name, steps: Int) {
  require not @outlasts(name, steps)
  claim every more: Int {
    if more >= steps { not @outlasts(name, more) }
  }

  if @collection.compounds.get(name) is some(compound) {
    prove every more: Int {
      if more >= steps { not @outlasts(name, more) }
    } by {
      if more >= steps { answer_stays(@plan.value, compound.counted, steps, more) }
    }
  }
}

// A finding names a compound of the collection. It's unchecked exactly if the work limit is too low
// to decide it, and a hit has a match in it.
pub spec fn Query.is_right(self, finding: Finding) -> Bool {
  @collection.compounds.get(finding.name) is some(compound)
    and (finding.verdict is :unchecked) == @outlasts(finding.name, @work_limit)
    and if finding.verdict is :hit(atoms) { is_match(@fragment(), compound.counted, atoms) }
}

// Whether one turn is enough for the compound.
pub spec fn Query.is_easy(self, name: Name) -> Bool {
  not @outlasts(name, min(steps_per_turn, @work_limit))
}

// ## The order of results, and where a search resumes in it

// Results come in order of rank, and then of name. A compound's rank is how many steps it has had
// before its last turn. That's 0 if it's easy, and the work limit if it's unchecked.
pub spec fn Query.rank(self, name: Name) -> Int { @rank_from(name, 0) }

pub spec fn Query.rank_from(self, name: Name, steps: Int) -> Int {
  claim steps <= result <= max(steps, @work_limit)
  decreases max(@work_limit - steps, 0)

  next = min(steps + steps_per_turn, @work_limit)
  if steps < @work_limit and @outlasts(name, next) { @rank_from(name, next) } else { steps }
}

pub spec fn Query.comes_before(self, one: Name, other: Name) -> Bool {
  @rank(one) < @rank(other) or (@rank(one) == @rank(other) and one < other)
}

// A name that the search doesn't list marks a place among the easy hits.
pub spec fn Query.resuming_rank(self) -> Int {
  if @resumes_after is some(last) and not @is_ruled_out(last) { @rank(last) } else { 0 }
}

// Whether the compound's place is at or before the one where the search broke off.
pub spec fn Query.is_past(self, name: Name) -> Bool {
  @resumes_after is some(last)
    and (@rank(name) < @resuming_rank() or (@rank(name) == @resuming_rank() and name <= last))
}

pub spec fn Query.is_owed(self, name: Name) -> Bool {
  not @is_ruled_out(name) and not @is_past(name)
}

// Whether the compound is owed, and `earlier` has just those that are owed before it.
pub spec fn Query.is_next(self, earlier: [Name], name: Name) -> Bool {
  @is_owed(name) and every other: Name {
    earlier.has(other) == (@is_owed(other) and @comes_before(other, name))
  }
}

// It follows that the easy hits come first, in order of name, and the unchecked compounds last.
pub proof fn Query.puts_easy_first_and_unchecked_last(
  self,
  earlier: [Name],
  name: Name,
  other: Name,
) {
  require @is_next(earlier, name), earlier.has(other)
  claim if @is_easy(name) { @is_easy(other) and other < name }
  claim if @outlasts(other, @work_limit) { @outlasts(name, @work_limit) }

  @ranks_unchecked_last(name, 0)
  @ranks_unchecked_last(other, 0)
}

proof fn Query.ranks_unchecked_last(self, name: Name, steps: Int) {
  require 0 <= steps < @work_limit
  claim (@rank_from(name, steps) == @work_limit) == @outlasts(name, @work_limit)
  decreases @work_limit - steps

  next = min(steps + steps_per_turn, @work_limit)
  if not @outlasts(name, next) {
    @stays_decided(name, next)
  } else if next < @work_limit {
    @ranks_unchecked_last(name, next)
  }
}

// Resumed after an easy compound, or one that it doesn't list, a search is owed the easy hits with
// later names, and every stubborn compound that it would ever list.
pub proof fn Query.picks_up_with_next_name(self, last: Name, name: Name) {
  require @resumes_after == last, @is_easy(last) or @is_ruled_out(last), not @is_ruled_out(name)
  claim @is_owed(name) == (name > last or not @is_easy(name))
}

// A resumed search is owed just what the one that broke off hadn't yet sent, in the same order.
// That one may itself have been resumed.
pub proof fn loses_and_repeats_nothing(broken: Query, earlier: [Name], last: Name, resumed: Query) {
  require broken.is_next(earlier, last), resumed.resumes_after == last, are_alike(broken, resumed)
  claim every name: Name {
    resumed.is_owed(name) == (broken.is_owed(name) and not (earlier + [last]).has(name))
  }

  claim every name: Name { resumed.rank(name) == broken.rank(name) }

  prove every name: Name { resumed.rank(name) == broken.rank(name) } by {
    have_same_rank(broken, resumed, name, 0)
  }
}

spec fn are_alike(one: Query, other: Query) -> Bool {
  identical(one.plan, other.plan) and one.work_limit == other.work_limit and every name: Name {
    identical(one.collection.compounds.get(name), other.collection.compounds.get(name))
  }
}

proof fn have_same_rank(one: Query, other: Query, name: Name, steps: Int) {
  require are_alike(one, other)
  claim one.rank_from(name, steps) == other.rank_from(name, steps)
  decreases max(one.work_limit - steps, 0)

  if steps < one.work_limit {
    have_same_rank(one, other, name, min(steps + steps_per_turn, one.work_limit))
  }
}
