// What several routes have in common.
import error
import json { Json }
import server/db
import server/http
import server/owned

pub type Name = Text where 1 <= it.char_count() <= 100

// A list's `after` and `limit`, from the query string.
pub type Paging = owned.Wanted<100>

data NoFields is Json {}

// A write that takes no figures begins with this. If it took no body, it would drop any that came.
pub fn check_no_figures(body: http.Body) {
  if body.bytes.is_empty() { return }
  _ = json.decode_strict<NoFields>(body.bytes) catch _ {
    fail error.bad_request("this takes no figures, so send no body, or an empty JSON object")
  }
}

// The id of the row that a change saved. The reply is made from it afterward, so that a retry shows
// the row as it is now, and not a strength or a status that has since changed.
pub type Saved = http.Noted<db.NoNote, Int>

pub fn saved(id: Int) -> Saved { http.Noted { note: (), reply: id } }

// Makes the reply to every route's failures. It's the library's, except that it shows a taken tag.
pub fn show_error(request: http.Request, refusal: error.Error) -> http.Response {
  if refusal.client_code() == "tag_taken" and refusal.sentence() is some((sentence, values)) {
    var message = sentence
    for (name, value) in values { message = message.replace("\{{name}}", value) }
    body = json.object().put("error", message).put("code", refusal.client_code()).finish()
    return http.json(refusal.status, body)
  }

  http.json_errors(request, refusal)
}
