// Random conversations, which are checked line by line against a model.
import server/scenarios { close }
import ./conversation_model { Client, Compounds, Request }
import ./helpers { send, with_server }

with scenarios

type Burst = List<Request> where it.size <= 8
type Caller = first | second
type Turn = burst(Caller, Burst) | reconnect(Caller)
type Turns = List<Turn> where it.size <= 12

// A burst is sent all at once. The compounds that match nothing make a search last for several
// rounds, so that a grant or a CANCEL can reach one that's still working.
fn check_conversation(turns: [Turn]) {
  with_server(flags: ["--work-limit", "{conversation_model.work_limit}"], () => {
    sulfur = List.filled(30, "S").join(",")
    padding = List.filled_by(140, i => "ADD {sulfur} {if i < 70 { "f" } else { "p" }}{i}\n")
    for group in padding.chunks(35) { expect send("curator", group.join("")) == "OK\n".repeat(35) }

    var compounds = Compounds(), clients = [Client(), Client()]
    opening =
      Turn.burst(:first, [:add(:a, :oxygen_late), :add(:m, :both_early), :add(:z, :nitrogen_late)])
    for turn in [opening] + turns {
      match turn {
        :burst(caller, requests) => {
          output = send(caller.name, requests.map(request => request.line()).join(""))
          clients[Int(caller)].check(edit compounds, requests, output)
        }
        :reconnect(caller) => {
          expect send(caller.name, "") == ""
          close(caller.name)
          clients[Int(caller)] = Client()
        }
      }
    }
  })
}

test "each line of a conversation is one that the client is owed" (turns: Turns) {
  check_conversation(turns)
}

test "a tag that's canceled at any stage, and used again, carries nothing over" {
  filler = List.filled(each(0..4), Request.more(:t, 1))
  check_conversation([
    :burst(:first, [:search(:t, 0, :nitrogen), :search(:u, 2, :oxygen)]),
    :burst(
      :first,
      [Request.search(:s, 2, :oxygen)] + filler + [:cancel(:s), :search(:s, 1, :nitrogen)],
    ),
    :burst(:first, [:more(:u, 1), :more(:s, 1)]),
  ])
}
