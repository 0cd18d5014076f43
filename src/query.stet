// What a search was asked, and what a right answer to that is.
import ./backtracking { answer_stays, needs_more_than }
import ./collection { Collection, Name, Refusal }
import ./fragment { Fragment, is_match }
import ./plan { Plan }
import ./screen { Screen }

// Most comparisons take a few hundred steps.
pub const steps_per_turn = 5_000

// The most steps that one comparison may take.
pub type WorkLimit = Int where 1 <= it <= 1_000_000_000_000

pub type Query {
  // This is the collection as it was when the search began, so later changes don't disturb it.
  pub readonly collection: Frozen<Collection>,
  pub readonly work_limit: WorkLimit,
  pub readonly screen: Screen,
  pub readonly plan: Frozen<Plan>,
  pub readonly resumes_after: Name?,  // The last result of a search that broke off.
}
  claim identical(@screen.fragment, @plan.fragment)
  claim if @resumes_after is some(name) { @collection.compounds.has(name) }

pub type Verdict = hit(atoms: List<Int>) | unchecked
pub data Finding { name: Name, verdict: Verdict }

pub fn Query.new(
  collection: Frozen<Collection>,
  take fragment: Fragment,
  work_limit: WorkLimit,
  resumes_after: Name? = none,
) -> Query {
  claim fails == (resumes_after is some(name) and not collection.compounds.has(name))
  claim if succeeds {
    identical(result.collection, collection)
      and identical(result.fragment(), old fragment)
      and result.work_limit == work_limit
      and result.resumes_after == resumes_after
  }

  if resumes_after is some(name) and not collection.compounds.has(name) {
    fail Refusal.no_such_compound
  }

  wanted = Frozen.of(fragment)
  Query {
    collection,
    work_limit,
    screen: Screen(wanted),
    plan: Frozen.of(Plan(wanted)),
    resumes_after,
  }
}

pub spec fn Query.fragment(self) -> Fragment { @plan.fragment.value }

// Whether the compound doesn't contain the fragment, and the work limit is enough to find that out.
pub spec fn Query.is_ruled_out(self, name: Name) -> Bool {
  compound = @collection.compounds.get(name) else return true
  @fragment().is_absent_from(compound.counted) and not @outlasts(name, @work_limit)
}

// Whether the compound passes the screen, and is still undecided after this many steps.
pub spec fn Query.outlasts(self, name: Name, steps: Int) -> Bool {
  @collection.compounds.get(name) is some(compound)
    and @screen.is_met_by(compound.counted)
    and needs_more_than(@plan.value, compound.counted, steps)
}

pub proof fn Query.stays_decided(self, name: Name, steps: Int) {
  require not @outlasts(name, steps)
  claim every more: Int {
    if more >= steps { not @outlasts(name, more) }
  }

  if @collection.compounds.get(name) is some(compound) {
    prove every more: Int {
      if more >= steps { not @outlasts(name, more) }
    } by {
      if more >= steps { answer_stays(@plan.value, compound.counted, steps, more) }
    }
  }
}

// A finding names a compound of the collection. It's unchecked exactly if the work limit is too low
// to decide it, and a hit has a match in it.
pub spec fn Query.is_right(self, finding: Finding) -> Bool {
  @collection.compounds.get(finding.name) is some(compound)
    and (finding.verdict is :unchecked) == @outlasts(finding.name, @work_limit)
    and if finding.verdict is :hit(atoms) { is_match(@fragment(), compound.counted, atoms) }
}

// Whether one turn is enough for the compound.
pub spec fn Query.is_easy(self, name: Name) -> Bool {
  not @outlasts(name, min(steps_per_turn, @work_limit))
}

// The easy hits come first, in order of name, and the unchecked compounds come last.
pub spec fn Query.may_follow(self, earlier: [Name], name: Name) -> Bool {
  every other in earlier {
    (if @is_easy(name) { @is_easy(other) and other < name })
      and (if @outlasts(other, @work_limit) { @outlasts(name, @work_limit) })
  }
}
