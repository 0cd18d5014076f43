// Lets out a search's findings as the client grants credit. The search stays one finding ahead, so
// a client that has had them all is told so without granting more.
import ./search { Finding, Search }

// One grant, in findings.
pub type Credit = Int where 0 <= it <= 1_000_000

pub type Feed {
  pub readonly search: Search,
  pub readonly held: Finding? = none,
  pub readonly granted: Size = 0,
  pub readonly hits_sent: Size = 0,
  pub readonly unchecked_sent: Size = 0,
}

pub fn Feed.new(take search: Search, credit: Credit) -> Feed { Feed { search, granted: credit } }

pub fn Feed.grant(edit self, credit: Credit) { @granted += credit }

pub fn Feed.is_waiting_for_credit(self) -> Bool {
  @held is not none and @hits_sent + @unchecked_sent == @granted
}

pub fn Feed.is_done(self) -> Bool { @held is none and @search.is_done() }

// Returns a finding to send, if there's one and there's credit for it.
pub fn Feed.take_turn(edit self) -> Finding? {
  if @held is none { @held = @search.take_turn() }
  if @is_waiting_for_credit() { return none }

  finding = try @held.take()
  match finding.verdict {
    :hit(_) => @hits_sent += 1
    :unchecked => @unchecked_sent += 1
  }

  finding
}
