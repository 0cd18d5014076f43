// Parses a line into a request, and writes a search's notices as lines. README.md describes the
// protocol.
import ./collection { Name }
import ./feed { Credit }
import ./fragment { Fragment }
import ./notation
import ./structure { Structure }
import ./transcript { Notice, Tag }

// This holds an ADD with the largest graph and the longest name.
pub const max_line_size = 32 << 10

pub type Request =
  | add(name: Name, compound: Frozen<Structure>)
  | remove(name: Name)
  | get(name: Name)
  | search(tag: Tag, credit: Credit, fragment: Fragment)
  | resume(tag: Tag, credit: Credit, fragment: Fragment, name: Name)
  | more(tag: Tag, credit: Credit)
  | cancel(tag: Tag)

// The client may be speaking some other protocol.
pub data NotACommand {}

pub type BadArgument = missing_argument | bad_name | bad_tag | bad_credit

pub fn parse(line: [u8]) -> Request {
  text = line.utf8() else fail NotACommand {}
  (command, rest) = text.cut(' ')
  arguments = rest else ""
  match command {
    "ADD" => {
      (graph, name) = first_word(arguments)
      :add(parse_name(name), Frozen.of(Structure(notation.parse(graph))))
    }
    "REMOVE" => :remove(parse_name(arguments))
    "GET" => :get(parse_name(arguments))
    "SEARCH" => {
      (tag, after_tag) = first_word(arguments)
      (credit, graph) = first_word(after_tag)
      :search(parse_tag(tag), parse_credit(credit), notation.parse_fragment(graph))
    }
    "RESUME" => {
      (tag, after_tag) = first_word(arguments)
      (credit, after_credit) = first_word(after_tag)
      (graph, name) = first_word(after_credit)
      :resume(
        parse_tag(tag),
        parse_credit(credit),
        notation.parse_fragment(graph),
        parse_name(name),
      )
    }
    "MORE" => {
      (tag, credit) = first_word(arguments)
      :more(parse_tag(tag), parse_credit(credit))
    }
    "CANCEL" => :cancel(parse_tag(arguments))
    else => fail NotACommand {}
  }
}

// Returns the first word, and what follows it.
fn first_word(text: Str) -> (Str, Str) {
  (word, some(rest)) = text.cut(' ') else fail BadArgument.missing_argument
  (word, rest)
}

fn parse_name(text: Str) -> Name { Name.of(text) else fail BadArgument.bad_name }

fn parse_tag(word: Str) -> Tag { Tag.of(word) else fail BadArgument.bad_tag }

fn parse_credit(word: Str) -> Credit {
  number = word.parse_digits(10) else fail BadArgument.bad_credit
  Credit.of(number) else fail BadArgument.bad_credit
}

pub fn write(notices: [Notice]) -> Text {
  var lines = ""
  for notice in notices { lines.add(line_for(notice)) }

  lines
}

fn line_for(notice: Notice) -> Text {
  match notice {
    :finding(tag, finding) => match finding.verdict {
      :hit(atoms) => "HIT {tag} {atoms.map(atom => "{atom}").join(",")} {finding.name}\n"
      :unchecked => "UNCHECKED {tag} {finding.name}\n"
    }
    :done(tag, hits, unchecked) => "DONE {tag} {hits} {unchecked}\n"
  }
}
