// Lets out a search's findings as the client grants credit. The search stays one finding ahead, so
// a client that has had them all is told so without granting more.
import ./collection { Name }
import ./effort { costliest_turn }
import ./query { Finding, Query }
import ./search { Search }

// One grant, in findings.
pub type Credit = Int where 0 <= it <= 1_000_000

pub type Feed {
  pub readonly search: Search,
  pub readonly held: Finding? = none,
  pub readonly granted: Size = 0,
  pub readonly hits_sent: Size = 0,
  pub readonly unchecked_sent: Size = 0,
  pub readonly sent: ProofOnly<List<Name>> = proof_only([]),
}
  // Nothing is sent without credit, and no compound is sent twice.
  claim @sent.size == @hits_sent + @unchecked_sent <= @granted
  claim @sent.all_distinct(name => name)

  // Whatever the search has found is either sent or held.
  claim if @held is some(finding) {
    @search.reported == @sent + [finding.name]
      and not @sent.has(finding.name)
      and @search.query.is_next(@sent, finding.name)
      and @search.query.is_right(finding)
  } else {
    @search.reported == @sent
  }

pub fn Feed.new(take query: Query, credit: Credit) -> Feed {
  claim identical(result.search.query, old query)
    and result.granted == credit
    and result.sent == []
    and result.hits_sent == 0

  Feed { search: Search(query), granted: credit }
}

pub fn Feed.grant(edit self, credit: Credit) {
  claim identical(self, Feed { ..old self, granted: old @granted + credit })

  @granted += credit
}

pub fn Feed.is_waiting_for_credit(self) -> Bool {
  claim result == (@held is not none and @sent.size == @granted)

  @held is not none and @hits_sent + @unchecked_sent == @granted
}

pub fn Feed.is_done(self) -> Bool {
  // The client is told that it's done only once it has been sent every compound that it's owed.
  claim if result {
    every name: Name { @sent.has(name) or not @search.query.is_owed(name) }
  }

  @held is none and @search.is_done()
}

pub spec fn Feed.turns_left(self) -> Int {
  claim result >= 0

  2 * @search.turns_left() + if @held is none { 0 } else { 1 }
}

// Returns a finding to send, if there's one and there's credit for it.
pub fn Feed.take_turn(edit self) -> Finding? {
  claim @granted == old @granted and identical(@search.query, old @search.query)
  claim if result is some(finding) {
    @search.query.is_right(finding)
      and @search.query.is_next(old @sent, finding.name)
      and @sent == old @sent + [finding.name]
  } else {
    @sent == old @sent
  }

  claim @hits_sent
    == old @hits_sent + if result is some(Finding { verdict: :hit(_), .. }) { 1 } else { 0 }

  // A finding is held back only for lack of credit.
  claim if result is none and @held is not none { @sent.size == @granted }

  claim old @search.effort <= @search.effort <= old @search.effort + costliest_turn

  // Given credit, the feed comes to an end.
  claim terminates
  claim @is_done() or (old self).is_waiting_for_credit() or @turns_left() < (old self).turns_left()

  if @held is none { @held = @search.take_turn() }
  if @is_waiting_for_credit() { return none }

  finding = try @held.take()
  match finding.verdict {
    :hit(_) => @hits_sent += 1
    :unchecked => @unchecked_sent += 1
  }

  @sent = proof_only(@sent + [finding.name])
  finding
}
