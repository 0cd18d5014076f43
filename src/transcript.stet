// What a connection's searches may send, given what its client has asked for. These are the
// protocol's rules as the client sees them, and every session is proved to keep them.
import ./collection { Name }
import ./query { Finding, Query }

// The client's name for a search.
pub type Tag = Text where 1 <= it.size <= 64 and it.bytes.all(byte => byte is '!'..='~')

// A line that a search sends.
pub type Notice = finding(tag: Tag, finding: Finding) | done(tag: Tag, hits: Size, unchecked: Size)

// A request that was accepted, or a line that was sent.
pub spec type Event =
  | opened(tag: Tag, query: Query, credit: Int)
  | granted(tag: Tag, credit: Int)
  | canceled(tag: Tag)
  | sent(notice: Notice)

// What the client knows of a search that's open.
pub spec data Account { query: Query, credit_left: Int, listed: List<Name>, hits: Int }

pub spec fn is_lawful(events: [Event]) -> Bool {
  last = events.last() else return true
  before = events[..events.size - 1]
  is_lawful(before) and is_allowed(last, account_of(before, tag_of(last)))
}

pub spec fn is_allowed(event: Event, open: Account?) -> Bool {
  // Nothing is sent under a tag before its SEARCH or RESUME, or after its CANCEL or its DONE.
  account = open else return event is :opened(_, _, _)
  match event {
    :opened(_, _, _) => false
    :granted(_, _) | :canceled(_) => true
    :sent(:finding(_, finding)) => account.credit_left > 0
      and account.query.is_right(finding)
      and not account.listed.has(finding.name)
      and account.query.is_next(account.listed, finding.name)
      and account.query.resumes_after != finding.name
    :sent(:done(_, hits, unchecked)) => hits == account.hits
      and hits + unchecked == account.listed.size
      and every name: Name { account.listed.has(name) or not account.query.is_owed(name) }
  }
}

// Returns none if no search is open under the tag.
pub spec fn account_of(events: [Event], tag: Tag) -> Account? {
  last = events.last() else return none
  before = account_of(events[..events.size - 1], tag)
  if tag_of(last) == tag { account_after(last, before) } else { before }
}

pub spec fn account_after(event: Event, before: Account?) -> Account? {
  match event {
    :opened(_, query, credit) => Account { query, credit_left: credit, listed: [], hits: 0 }
    :granted(_, credit) => {
      account = try before
      Account { ..account, credit_left: account.credit_left + credit }
    }
    :sent(:finding(_, finding)) => {
      account = try before
      Account {
        ..account,
        credit_left: account.credit_left - 1,
        listed: account.listed + [finding.name],
        hits: account.hits + if finding.verdict is :hit(_) { 1 } else { 0 },
      }
    }
    :canceled(_) | :sent(:done(_, _, _)) => none
  }
}

pub spec fn tag_of(event: Event) -> Tag {
  match event {
    :opened(tag, _, _) | :granted(tag, _) | :canceled(tag) => tag
    :sent(:finding(tag, _)) | :sent(:done(tag, _, _)) => tag
  }
}

pub spec fn as_sent(notices: [Notice]) -> [Event] { notices.map(notice => Event.sent(notice)) }

// One more event changes only its own tag's account.
pub proof fn after_event(events: [Event], event: Event) {
  claim is_lawful(events + [event])
    == (is_lawful(events) and is_allowed(event, account_of(events, tag_of(event))))
  claim every tag: Tag {
    identical(
      account_of(events + [event], tag),
      if tag == tag_of(event) {
        account_after(event, account_of(events, tag))
      } else {
        account_of(events, tag)
      },
    )
  }
}
