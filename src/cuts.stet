// Deckhands record a cut, which replaces a length of chain or rope with its two parts.
import error
import json { Json }
import server/db { Tx }
import server/http { Created }
import server/verbs { Verbs }
import ./access { Crew }
import ./api { Saved }
import ./moorings
import ./readings
import ./rigging/cut { Parts }
import ./rigging/piece { Piece, Place }
import ./rigging/rules
import ./rigging/sheet { RatedPiece }
import ./rigging/units { Length }
import ./stock
import ./tags { NewTag }

pub fn add_routes(edit router: http.Router<access.Token>) {
  router.change_then("POST /pieces/:id/cut", record_cut, created_parts)
}

data NewCut is Json { length_m: Length, tag: NewTag, rest_tag: NewTag }

fn record_cut(crew: Crew, edit tx: Tx, id: Int, new: NewCut) -> Saved {
  // What's saved is the requested cut, of chain or rope that's aboard and that no mooring holds.
  claim before save_cut(_, _, cut_id, parts, tag, rest_tag) {
    cut_id == id
      and tag == new.tag
      and rest_tag == new.rest_tag
      and moorings.holder_of(_, _, id) returned none
      and any stock.find_aboard(_, _, found_id) returned original {
        found_id == id
          and original.place == :aboard
          and original.kind is :chain | :rope
          and rules.is_first_part(original, new.length_m, parts.first)
          and rules.adds_up(original, parts.first, parts.rest)
      }
  }

  claim if succeeds { save_cut returned _ }

  piece = stock.find_aboard(crew, edit tx, id)
  if piece.kind is :anchor | :connector {
    fail error.conflict("piece {id} isn't chain or rope", code: "not_cuttable")
  }

  if moorings.holder_of(crew, edit tx, id) is some(mooring_id) {
    fail error.conflict("piece {id} is reserved for mooring {mooring_id}", code: "already_reserved")
  }

  parts = error.check_field(
    "length_m",
    cut.split(piece, new.length_m),
    "has to leave both parts some length and some weight",
  )

  save_cut(crew, edit tx, id, parts, new.tag, new.rest_tag)
  api.saved(id)
}

// Replaces the piece with its parts. If a tag is refused, that's rolled back.
fn save_cut(crew: Crew, edit tx: Tx, id: Int, parts: Parts, tag: Str, rest_tag: Str) {
  // No part is saved until its tag has been found to be free, and to differ from the other's.
  claim before add_part(_, _, _, _, new_tag) {
    tags.find_aboard(_, _, new_tag) returned none and tags.are_same(_, tag, rest_tag) returned false
  }

  claim if succeeds {
    add_part(_, _, id, parts.first, tag) returned _
      and add_part(_, _, id, parts.rest, rest_tag) returned _
  }

  if tags.are_same(edit tx, tag, rest_tag) {
    fail error.with_field(error.bad_request("can't be the same as tag"), "rest_tag")
  }

  // The original leaves the deck first, so that either part may have its tag.
  tx.must_change("update {access.pieces(crew)} set place = {Place.cut} where id = {id}")
  tags.check_free(crew, edit tx, tag)
  tags.check_free(crew, edit tx, rest_tag)

  add_part(crew, edit tx, id, parts.first, tag)
  add_part(crew, edit tx, id, parts.rest, rest_tag)
}

fn add_part(crew: Crew, edit tx: Tx, original_id: Int, part: Piece, tag: Str) {
  id = stock.insert(
    crew,
    edit tx,
    tag,
    part.kind,
    part.length_m,
    part.weight_kg,
    part.rated_strength_kn,
    cut_from: original_id,
  )
  readings.copy_to_part(crew, edit tx, original_id, id)
}

// The first part, and then the rest.
fn parts_of(crew: Crew, edit tx: Tx, id: Int) -> List<Piece> {
  tx.all<Piece>("select * from {stock.pieces(crew)} measured where cut_from = {id} order by id")
}

data CutView is Json { parts: List<RatedPiece> }

fn created_parts(crew: Crew, edit tx: Tx, id: Int) -> Created<CutView>? {
  Created(CutView { parts: parts_of(crew, edit tx, id).map(part => RatedPiece(part)) })
}
