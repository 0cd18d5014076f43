// The saved collection of compounds.
import server/saved_state
import server/store
import ./structure { Structure }

const max_compounds = 1_000_000
const max_name_size = 1_000  // Systematic names are long.

pub type Name = Text where is_name(it)

// A name ends a line of the protocol, so it may have spaces inside it.
fn is_name(text: Str) -> Bool {
  1 <= text.size <= max_name_size
    and text.trim() == text
    and not text.chars.any(char => char.is_unsafe_to_print())
}

pub type Compounds = store.Table<Name, Frozen<Structure>>
pub type Collection { pub readonly compounds: Compounds = store.Table(max_rows: max_compounds) }

pub Collection is store.Tables

pub Collection is saved_state.Stored {
  // A row's own type holds every rule that there is.
  fn rules(_before: Collection, _after: Collection, edit _tx: saved_state.Tx) {}
}

pub const database = saved_state.Database<Collection>.new()

pub fn Collection.new() -> Collection { Collection {} }

pub type Refusal = name_taken | collection_full | no_such_compound

// Tests pass a smaller `capacity`.
pub fn Collection.add(
  edit self,
  name: Name,
  take compound: Frozen<Structure>,
  capacity: Size = max_compounds,
) {
  claim if (old @compounds).has(name) {
    fails Refusal.name_taken
  } else if (old @compounds).size() >= capacity {
    fails Refusal.collection_full
  } else {
    succeeds and identical(@compounds.get(name), some(old compound))
  }

  claim if fails { identical(self, old self) }
  claim @differs_only_at(old self, name)

  if @compounds.has(name) { fail Refusal.name_taken }
  if @compounds.size() >= capacity { fail Refusal.collection_full }
  @compounds.insert(name, compound)
}

pub fn Collection.remove(edit self, name: Name) {
  claim succeeds == (old @compounds).has(name)
  claim not @compounds.has(name) and @differs_only_at(old self, name)

  if not @compounds.has(name) { fail Refusal.no_such_compound }
  @compounds.remove(name)
}

pub spec fn Collection.differs_only_at(self, before: Collection, name: Name) -> Bool {
  every other: Name {
    other == name or identical(@compounds.get(other), before.compounds.get(other))
  }
}

pub fn Collection.get(self, name: Name) -> Frozen<Structure> {
  @compounds.get(name) else fail Refusal.no_such_compound
}

// Returns the compound whose name comes next, or with no name, the first of all.
pub fn Collection.first_after(self, name: Name?) -> (Name, Frozen<Structure>)? {
  claim if result is some((next, compound)) {
    comes_after(next, name) and identical(@compounds.get(next), some(compound))
  }

  claim every other: Name {
    if @compounds.has(other) and comes_after(other, name) {
      result is some((next, _)) and next <= other
    }
  }

  var rows = @compounds.all().after(name).limit(1).to_list()
  rows.pop()
}

// Returns the compound whose name comes just before.
pub fn Collection.last_before(self, name: Name) -> (Name, Frozen<Structure>)? {
  claim if result is some((previous, compound)) {
    previous < name and identical(@compounds.get(previous), some(compound))
  }

  claim every other: Name {
    if @compounds.has(other) and other < name {
      result is some((previous, _)) and other <= previous
    }
  }

  var rows = @compounds.all().before(name).reversed().limit(1).to_list()
  rows.pop()
}

pub spec fn comes_after(name: Name, earlier: Name?) -> Bool {
  if earlier is some(other) { name > other } else { true }
}
