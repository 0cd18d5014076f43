// Conversations to draw at random, and a plain model of what a client should read in one. The model
// follows README.md, and uses none of the server's code.

// The server has to be given this. A search for one atom then tries a compound's first two atoms,
// and abandons it if the atom comes later.
pub const work_limit = 2

// There are few of each, so that requests often name the same one.
pub type Tag = s | t | u
pub type Name = a | m | n | z
pub type Atom = oxygen | nitrogen
pub type Credit = Int where 0 <= it <= 2

pub table Graph | atoms: Str {
  oxygen_only   | "O"
  both_early    | "N,O"
  oxygen_late   | "C,C,O"
  nitrogen_late | "O,C,N"
}

pub type Request =
  | search(Tag, Credit, Atom)
  | resume(Tag, Credit, Atom, Name)
  | more(Tag, Credit)
  | cancel(Tag)
  | add(Name, Graph)
  | remove(Name)

table symbol(atom: Atom) -> Str {
  :oxygen   => "O"
  :nitrogen => "N"
}

pub fn Request.line(self) -> Text {
  match self {
    :search(tag, credit, atom) => "SEARCH {tag.name} {credit} {symbol(atom)}\n"
    :resume(tag, credit, atom, name) => "RESUME {tag.name} {credit} {symbol(atom)} {name.name}\n"
    :more(tag, credit) => "MORE {tag.name} {credit}\n"
    :cancel(tag) => "CANCEL {tag.name}\n"
    :add(name, graph) => "ADD {graph.atoms} {name.name}\n"
    :remove(name) => "REMOVE {name.name}\n"
  }
}

pub type Compounds = Map<Name, Graph>

// `owed` has every line that's still to come, which ends with DONE.
data OpenSearch { credit: Int, owed: List<Text> }

pub type Client { searches: Map<Tag, OpenSearch> = Map() }

pub fn Client.new() -> Client { Client {} }

// Checks all that the server sent after some requests, up to when it fell silent. A request takes
// effect at its reply, since the lines before that one may have crossed with it.
pub fn Client.check(edit self, edit compounds: Compounds, requests: [Request], output: Str) {
  var answered = 0
  for line in output.lines() {
    if line == "OK" or line.starts_with("ERR ") {
      expect answered < requests.size
      expect line == @reply_to(requests[answered], edit compounds)
      answered += 1
    } else {
      @check_search_line(line)
    }
  }

  // Whatever hasn't come is a result that's waiting for credit.
  expect answered == requests.size
  for _, search in @searches { expect search.credit == 0 and search.owed.size > 1 }
}

fn Client.check_search_line(edit self, line: Str) {
  tag = Tag.from_name(line.words().get(1) else "") else panic("{line} has no tag")
  edit search = @searches.get(tag) else panic("{line} isn't from an open search")
  expect line == search.owed.remove(0)
  if search.owed.is_empty() {
    @searches.swap_remove(tag)
  } else {
    expect search.credit > 0
    search.credit -= 1
  }
}

fn Client.reply_to(edit self, request: Request, edit compounds: Compounds) -> Text {
  match request {
    :resume(_, _, _, name) if not compounds.has(name) => return "ERR no_such_compound"
    :search(tag, _, _) | :resume(tag, _, _, _) if @searches.has(tag) => return "ERR tag_in_use"
    :search(tag, credit, atom) => @searches[tag] = OpenSearch {
      credit,
      owed: lines_of_search(tag, atom, compounds),
    }
    :resume(tag, credit, atom, name) => @searches[tag] = OpenSearch {
      credit,
      owed: lines_of_search(tag, atom, compounds, after: name),
    }
    :more(tag, _) | :cancel(tag) if not @searches.has(tag) => return "ERR no_such_search"
    :more(tag, credit) => @searches[tag].credit += credit
    :cancel(tag) => @searches.swap_remove(tag)
    :add(name, _) if compounds.has(name) => return "ERR name_taken"
    :add(name, graph) => compounds[name] = graph
    :remove(name) if not compounds.has(name) => return "ERR no_such_compound"
    :remove(name) => compounds.swap_remove(name)
  }

  "OK"
}

fn lines_of_search(tag: Tag, atom: Atom, compounds: Compounds, after: Name? = none) -> List<Text> {
  // A compound that has no line stands among the hits, as a place to resume from.
  var early = List<(Name, Text?)>(), late = List<(Name, Text?)>()
  for name in Name.all {
    graph = compounds.get(name) else continue
    match graph.atoms.split(',').list().find(symbol(atom)) {
      none => early.push((name, none))
      some(at) if at < work_limit => early.push((name, "HIT {tag.name} {at} {name.name}"))
      some(_) => late.push((name, "UNCHECKED {tag.name} {name.name}"))
    }
  }

  places = early + late
  start = if places.find_where(((name, _)) => name == after) is some(at) { at + 1 } else { 0 }
  lines = places[start..].filter_map(((_, line)) => copy line)
  hits = lines.count(line => line.starts_with("HIT"))
  lines + ["DONE {tag.name} {hits} {lines.size - hits}"]
}
