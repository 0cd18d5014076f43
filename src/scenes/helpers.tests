// What the scenes share. A scene runs the real main on a simulated network, disk and clock.
import server/scenarios { close, send_sigterm, start, write_bytes }
import ../main

// A hopeless comparison soon reaches this.
const low_work_limit: List<Text> = ["--work-limit", "20000"]

// With no flags, the server has its own defaults. `files` are on the disk when it starts.
pub fn with_server(flags: List<Text> = low_work_limit, files: [(Str, [u8])] = [], scene: fn()) {
  arguments = arguments_for(flags)
  scenarios.run(main.main, settings: arguments.map(argument => argument[..]), files: files, scene)
}

// This also closes the chemist's connection, so that its next use reaches the new server.
pub fn restart(flags: List<Text> = low_work_limit) {
  send_sigterm()
  close("chemist")
  start(arguments_for(flags))
}

fn arguments_for(flags: [Text]) -> List<Text> { ["--listen", "127.0.0.1:8090"] + flags }

// Sends text on the named connection, which stays open, and returns what arrives.
pub fn send(connection: Str, text: Str) -> Text {
  write_bytes(connection, text, 1s).bytes().utf8_lossy()
}

// ## Requests on the connection that's named "chemist"

pub fn add(graph: Str, name: Str) { expect send("chemist", "ADD {graph} {name}\n") == "OK\n" }

pub fn add_four_compounds() {
  add("C,C,O,O/0-1,1=2,1-3", "acetic acid")
  add("C,C,C,O/0-1,1-2,1=3", "acetone")
  add("C,C,O/0-1,1-2", "ethanol")
  add("O,C,O/0=1,1-2", "formic acid")
}

// Runs a whole search, and returns the lines between its OK and its DONE, which has to count them.
pub fn search(fragment: Str) -> List<Text> {
  output = send("chemist", "SEARCH s 99 {fragment}\n")
  hits = output.lines().filter(line => line.starts_with("HIT s "))
  unchecked = output.lines().filter(line => line.starts_with("UNCHECKED s "))
  results: List<Text> = (hits + unchecked).map(line => copy line)
  expect output == (["OK"] + results + ["DONE s {hits.size} {unchecked.size}\n"]).join("\n")
  results
}

// This is for a search whose hits may each be in several places. It expects a hit for just these
// names, and nothing unchecked. If `places` has any, each hit's atoms have to be one of them.
pub fn expect_hits(fragment: Str, names: List<Text>, places: List<Text> = []) {
  results = search(fragment)
  expect results.size == names.size
  for i, name in names {
    atoms = results[i].words().get(2) else ""
    expect results[i] == "HIT s {atoms} {name}"
    expect places.is_empty() or places.any(place => place == atoms)
  }
}
