// The crew knows a piece by its tag, so no two pieces aboard may have the same one, however each is
// spelled.
import error
import sql { Row }
import server/db { Tx }
import server/row
import ./access { Crew }
import ./api { Name }
import ./database { tag_key }
import ./rigging/piece { Place }

// These are the blanks that `tag_key` leaves out. An older build's tags may be all blanks.
pub type NewTag = Name
  where not it.chars.all(c => c is ' ' | '\u{a0}' | '\t' | '\r' | '\n'), "can't be blank"

data TaggedPiece is Row { id: Int, tag: Text }

// The pieces that have this tag in any spelling, wherever they are.
fn pieces_with(crew: Crew, tag: Str) -> sql.Rows<access.Pieces> {
  access.pieces(crew)
    .read_only()
    .where("{tag_key} = (select {tag_key} from (select {tag} as tag) typed)")
}

pub fn are_same(edit tx: Tx, tag: Str, other: Str) -> Bool {
  row.required(tx.one<Bool>("""
    select count(distinct {tag_key}) = 1 from (values ({tag}), ({other})) typed (tag)
    """))
}

// The piece aboard that has this tag. Of twins, it's the one with the lowest id.
fn find_aboard(crew: Crew, edit tx: Tx, tag: Str) -> TaggedPiece? {
  tx.one<TaggedPiece>(
    "select id, tag from {pieces_with(crew, tag)} where place = {Place.aboard} order by id limit 1"
  )
}

// The highest id above `id` of a piece that has this tag, wherever that piece is.
pub fn find_successor(crew: Crew, edit tx: Tx, id: Int, tag: Str) -> Int? {
  tx.one<Int>("select id from {pieces_with(crew, tag)} where id > {id} order by id desc limit 1")
}

// Refuses the request if a piece aboard has this tag.
pub fn check_free(crew: Crew, edit tx: Tx, tag: Str) {
  if find_aboard(crew, edit tx, tag) is some(piece) { fail taken_by(piece) }
}

// An error's own message is logged, so it can't have text that the crew typed. The tag goes beside
// it, and `api.show_error` puts that in the reply.
fn taken_by(piece: TaggedPiece) -> error.Error {
  claim result.status == 409 and result.code == "tag_taken"

  error.with_sentence(
    error.conflict("piece {piece.id} is aboard with that tag", code: "tag_taken"),
    `piece {id} is aboard with the tag "{tag}"`,
    // The tag is filled in last, as it may have braces.
    [("id", "{piece.id}"), ("tag", piece.tag)],
  )
}
