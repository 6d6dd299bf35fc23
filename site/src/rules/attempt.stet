// A yank that has been judged, as a table's list remembers it.
import json { Json }
import ./pull { Pull }
import ./snip { Snip }

pub const most_listed = 10

// Its report isn't kept, since the same pull and snips always give the same one.
pub data Attempt { number: Size, pull: Pull, snips: List<Snip> = [] }
Attempt is Json

// Whether these could be the list at a table that has had so many yanks: newest first, and no more
// than it holds.
pub fn could_be_listed(attempts: [Attempt], yanks: Int) -> Bool {
  attempts.size <= most_listed
    and attempts.all(attempt => 1 <= attempt.number <= yanks)
    and attempts.size.all_below(
      later => later.all_below(earlier => attempts[earlier].number > attempts[later].number)
    )
}
