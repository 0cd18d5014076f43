// The order in which a search gives each compound its first turn. It goes on in order of name from
// where it starts, and then goes back from there to the first name of all.
import ./collection { Collection, Name, comes_after }
import ./structure { Structure }

pub type Stage = going_on | going_back | finished

pub type Sweep {
  pub readonly stage: Stage = :going_on,
  // It goes on to the names after this, or to all of them if this is none.
  pub readonly highest: Name?,
  pub readonly lowest: Name?,  // It goes back to the names before this, unless this is none.
}
  claim if @lowest is some(low) { @highest is some(high) and low <= high }
  claim if @stage is :finished { @lowest is none }

// The sweep leaves out `start`. With none, it takes every name in order.
pub fn Sweep.new(start: Name?) -> Sweep {
  claim result.stage is :going_on and every name: Name { result.is_ahead(name) == (name != start) }

  Sweep { highest: start, lowest: start }
}

pub spec fn Sweep.is_ahead(self, name: Name) -> Bool {
  (@stage is :going_on and comes_after(name, @highest)) or (@lowest is some(other) and name < other)
}

pub spec fn Sweep.count_ahead(self, compounds: Collection) -> Int {
  claim result >= 0

  compounds.compounds.contents().keys().count(name => @is_ahead(name))
}

pub fn Sweep.next(edit self, compounds: Collection) -> (Name, Frozen<Structure>)? {
  // It gives each compound that's ahead, once.
  claim every other: Name {
    if @is_ahead(other) { (old self).is_ahead(other) }
  }

  claim if result is some((name, compound)) {
    identical(compounds.compounds.get(name), some(compound))
      and (old self).is_ahead(name)
      and not @is_ahead(name)
      and @count_ahead(compounds) < (old self).count_ahead(compounds)
  }

  claim every other: Name {
    if compounds.compounds.has(other) and (old self).is_ahead(other) {
      result is some((name, _)) and (other == name or @is_ahead(other))
    }
  }

  if @stage is :going_on and compounds.first_after(@highest) is some((name, compound)) {
    @highest = name
    return (name, compound)
  }

  if @lowest is some(lowest) and compounds.last_before(lowest) is some((name, compound)) {
    @stage = :going_back
    @lowest = name
    return (name, compound)
  }

  @stage = :finished
  @lowest = none
  none
}

// Queues an item for the latest compound. One that's met on the way back goes in front, so that the
// sweep leaves the queue in order of name.
pub fn Sweep.add_in_order<T>(self, edit queue: Deque<T>, take item: T) {
  if @stage is :going_back { queue.push_front(item) } else { queue.push_back(item) }
}

// Leaves out the names before the start.
pub fn Sweep.skip_going_back(edit self) { @lowest = none }
