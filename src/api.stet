// What several routes have in common.
import server/db
import server/http
import server/owned

pub type Name = Text where 1 <= it.char_count() <= 100

// A list's `after` and `limit`, from the query string.
pub type Paging = owned.Wanted<100>

// The id of the row that a change saved. The reply is made from it afterward, so that a retry shows
// the row as it is now, and not a strength or a status that has since changed.
pub type Saved = http.Noted<db.NoNote, Int>

pub fn saved(id: Int) -> Saved { http.Noted { note: (), reply: id } }
