// Where a search's results start. A resumed search leaves out those up to the compound that it
// names. The name alone doesn't say where that one was listed, so it has to be compared again.
import ./candidate { Candidate }
import ./collection { Name }
import ./query { Query }

pub type Bookmark = at_start | unplaced(named: Candidate) | after(rank: Size, name: Name)

pub spec fn Bookmark.is_right_for(self, query: Query) -> Bool {
  match self {
    :at_start => query.resumes_after is none
    :unplaced(named) => query.resumes_after == named.name and named.is_under_way(query)
    :after(rank, name) => query.resumes_after == name and rank == query.resuming_rank()
  }
}

pub fn Bookmark.new(query: Query) -> Bookmark {
  claim result.is_right_for(query)

  name = query.resumes_after else return :at_start
  compound = query.collection.compounds.get(name) else panic("a query's name is in its collection")
  named = Candidate.screen(query, name, compound) else return :after(0, name)
  :unplaced(named)
}

// A limit on the turns that it takes to place the bookmark.
pub spec fn Bookmark.turns_left(self, query: Query) -> Int {
  if self is :unplaced(named) { query.work_limit - named.comparison.steps } else { 0 }
}

// Gives the named compound a turn, and places the bookmark if that was its last.
pub fn Bookmark.take_turn(edit self, query: Query, edit effort: Size) {
  proved require self is :unplaced(_) and @is_right_for(query)
  claim @is_right_for(query) and @turns_left(query) < (old self).turns_left(query)

  :unplaced(named) = edit self else panic("there's a compound to compare")
  rank: Size = match named.take_turn(query, edit effort) {
    :postponed => return
    :hit(_, hit_rank) => hit_rank
    :abandoned => query.work_limit
    :ruled_out => 0  // It was never listed, so it only marks a place among the easy hits.
  }

  self = :after(rank, named.name)
}

// Whether the search that broke off had already sent the result with this rank and name.
pub fn Bookmark.has_passed(self, rank: Size, name: Name) -> Bool {
  self is :after(last_rank, last_name) and (rank, name[..]) <= (last_rank, last_name[..])
}

// If so, the search that broke off had sent every hit, and everything with an earlier name.
pub fn Bookmark.is_among_unchecked(self, query: Query) -> Bool {
  self is :after(rank, _) and rank == query.work_limit
}
