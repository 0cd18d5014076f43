// Parses a line into a request. README.md describes the protocol.
import ./collection { Name }
import ./molecule { Molecule }
import ./notation

// This holds an ADD with the largest graph and the longest name.
pub const max_line_size = 32 << 10

pub type Request =
  | add(name: Name, compound: Frozen<Molecule>)
  | remove(name: Name)
  | get(name: Name)

// The client may be speaking some other protocol.
pub data NotACommand {}

pub type BadArgument = missing_argument | bad_name

pub fn parse(line: [u8]) -> Request {
  text = line.utf8() else fail NotACommand {}
  (command, rest) = text.cut(' ')
  arguments = rest else ""
  match command {
    "ADD" => {
      (graph, name) = first_word(arguments)
      :add(parse_name(name), Frozen.of(notation.parse(graph)))
    }
    "REMOVE" => :remove(parse_name(arguments))
    "GET" => :get(parse_name(arguments))
    else => fail NotACommand {}
  }
}

// Returns the first word, and what follows it.
fn first_word(text: Str) -> (Str, Str) {
  (word, some(rest)) = text.cut(' ') else fail BadArgument.missing_argument
  (word, rest)
}

fn parse_name(text: Str) -> Name { Name.of(text) else fail BadArgument.bad_name }
