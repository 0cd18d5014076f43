// The order in which a search gives each compound its first turn. It goes on in order of name from
// where it starts, and then goes back from there to the first name of all.
import ./collection { Collection, Name, comes_after }
import ./structure { Structure }

pub type Sweep {
  pub readonly is_going_back: Bool = false,
  highest: Name?,  // It goes on to the names after this, or to all of them if this is none.
  lowest: Name?,   // It goes back to the names before this, unless this is none.
}

// The sweep leaves out `start`. With none, it takes every name in order.
pub fn Sweep.new(start: Name?) -> Sweep { Sweep { highest: start, lowest: start } }

pub spec fn Sweep.is_ahead(self, name: Name) -> Bool {
  (not @is_going_back and comes_after(name, @highest)) or (@lowest is some(other) and name < other)
}

pub spec fn Sweep.count_ahead(self, compounds: Collection) -> Int {
  claim result >= 0

  compounds.compounds.contents().keys().count(name => @is_ahead(name))
}

pub fn Sweep.next(edit self, compounds: Collection) -> (Name, Frozen<Structure>)? {
  if not @is_going_back and compounds.first_after(@highest) is some((name, compound)) {
    @highest = name
    return (name, compound)
  }

  @is_going_back = true
  (name, compound) = try compounds.last_before(try @lowest)
  @lowest = name
  (name, compound)
}

// Leaves out the names before the start.
pub fn Sweep.skip_going_back(edit self) { @lowest = none }
