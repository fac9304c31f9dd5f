// Deckhands take back a discard, which puts the piece aboard again just as it was.
import error
import server/db { Tx }
import server/http
import server/verbs { Verbs }
import ./access { Crew }
import ./api
import ./rigging/piece { Place }
import ./stock
import ./tags

pub fn add_routes(edit router: http.Router<access.Token>) {
  router.change("POST /pieces/:id/restore", restore)
}

fn restore(crew: Crew, edit tx: Tx, id: Int, body: http.Body) {
  // Nothing is saved until the piece has been found to be discarded, with a tag that's free and
  // that no later piece has had.
  claim never uses db.Db.write except [Tx.try_execute]
  claim before Tx.try_execute {
    any stock.find(_, _, found_id) returned found {
      found_id == id
        and found.place == :discarded
        and tags.find_aboard(_, _, found.tag) returned none
        and tags.find_successor(_, _, id, found.tag) returned none
    }
  }

  claim if succeeds { Tx.try_execute returned _ }

  api.check_no_figures(body)
  piece = stock.find(crew, edit tx, id)
  if piece.place != :discarded {
    fail error.conflict("piece {id} isn't discarded", code: "not_discarded")
  }

  // Discarding freed the tag, so the same gear may be aboard again under another id.
  tags.check_free(crew, edit tx, piece.tag)

  // Or it may have been worn out, deployed or cut under one, which this id wouldn't show.
  if tags.find_successor(crew, edit tx, id, piece.tag) is some(successor_id) {
    fail error.conflict("piece {successor_id} has since had that tag", code: "tag_reused")
  }

  // An update has no `on conflict`. So if a request at the same moment takes this very spelling,
  // the key may refuse it, over a piece that this transaction can't see to name.
  _ = tx.try_execute(
    "update {access.pieces(crew)} set place = {Place.aboard} where id = {id}"
  ) catch error.Error { cause: :duplicate("tag_once_aboard"), .. } {
    fail error.conflict("another piece has just come aboard with that tag", code: "tag_taken")
  }
}
