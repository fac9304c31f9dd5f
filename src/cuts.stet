// Deckhands record a cut, which replaces a length of chain or rope with its two parts.
import error
import json { Json }
import server/db { Tx }
import server/http { Created }
import server/verbs { Verbs }
import ./access { Crew }
import ./api { Saved }
import ./moorings
import ./rigging/cut
import ./rigging/rules
import ./rigging/sheet { RatedPiece }
import ./rigging/units { Length }
import ./stock
import ./tags { NewTag }

pub fn add_routes(edit router: http.Router<access.Token>) {
  router.change_then("POST /pieces/:id/cut", record_cut, created_parts)
}

data NewCut is Json { length_m: Length, tag: NewTag, rest_tag: NewTag }

fn record_cut(crew: Crew, edit tx: Tx, id: Int, new: NewCut) -> Saved {
  // What's saved is the requested cut, of chain or rope that's aboard and that no mooring holds.
  claim before stock.save_cut(_, _, cut_id, parts, tag, rest_tag) {
    cut_id == id
      and tag == new.tag
      and rest_tag == new.rest_tag
      and moorings.holder_of(_, _, id) returned none
      and any stock.find_aboard(_, _, found_id) returned original {
        found_id == id
          and original.place == :aboard
          and original.kind is :chain | :rope
          and rules.is_first_part(original, new.length_m, parts.first)
          and rules.adds_up(original, parts.first, parts.rest)
      }
  }

  claim if succeeds { stock.save_cut returned _ }

  piece = stock.find_aboard(crew, edit tx, id)
  if piece.kind is :anchor | :connector {
    fail error.conflict("piece {id} isn't chain or rope", code: "not_cuttable")
  }

  if moorings.holder_of(crew, edit tx, id) is some(mooring_id) {
    fail error.conflict("piece {id} is reserved for mooring {mooring_id}", code: "already_reserved")
  }

  parts = error.check_field(
    "length_m",
    cut.split(piece, new.length_m),
    "has to leave both parts some length and some weight",
  )

  stock.save_cut(crew, edit tx, id, parts, new.tag, new.rest_tag)
  api.saved(id)
}

data CutView is Json { parts: List<RatedPiece> }

fn created_parts(crew: Crew, edit tx: Tx, id: Int) -> Created<CutView>? {
  Created(CutView { parts: stock.parts_of(crew, edit tx, id).map(part => RatedPiece(part)) })
}
