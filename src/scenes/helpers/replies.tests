// Reads what the service shows.
import json { Json }
import server/scenarios { Reply }
import /src/model
import /src/rigging/assembly { Fault }
import ./server { admin }

// ## Refusals

pub fn is_conflict(reply: Reply, code: Str) -> Bool {
  reply.status() == 409 and reply.text_at("code") == code
}

pub fn is_bad_field(reply: Reply, field: Str) -> Bool {
  reply.status() == 400 and reply.text_at("field") == field
}

pub fn is_taken_by(reply: Reply, id: Int, tag: Str) -> Bool {
  is_conflict(reply, "tag_taken")
    and reply.text_at("error") == "piece {id} is aboard with the tag \"{tag}\""
}

// ## Parts of a reply

pub fn ids_at(reply: Reply, path: Str) -> List<Int> {
  List.filled_by(reply.int_at("{path}.size"), at => reply.int_at("{path}.{at}.id"))
}

// The JSON of each of the fields, with spaces between them.
pub fn fields_at(reply: Reply, path: Str, names: [Str]) -> Text {
  names.map(name => reply.json_at("{path}.{name}")).join(" ")
}

// Each is as in "too_weak 2".
pub fn faults_of(mooring: Reply) -> List<Text> {
  json.decode<List<Fault>>(mooring.json_at("faults")).map(fault => {
    if fault.piece_id is some(id) { "{fault.problem} {id}" } else { "{fault.problem}" }
  })
}

// The pieces of each of a search's assemblies.
pub fn offers_in(found: Reply) -> List<List<Int>> {
  List.filled_by(found.int_at("assemblies.size"), at => ids_at(found, "assemblies.{at}.pieces"))
}

// The proposal's tags, its cut, and its line's length and weight.
pub fn proposal_in(reply: Reply) -> Text {
  if reply.json_at("with_cut") == "null" { return "null" }
  tags = tags_at(reply, "with_cut.pieces")
  figures = ["cut.piece_id", "cut.length_m", "length_m", "suspended_weight_kg"]
  "{tags.join(" ")}: {fields_at(reply, "with_cut", figures)}"
}

data Tagged is Json { tag: Text }

pub fn tags_at(reply: Reply, path: Str) -> List<Text> {
  json.decode<List<Tagged>>(reply.json_at(path)).map(piece => piece.tag)
}

// ## The deck

pub fn tags_aboard() -> List<Text> { tags_at(admin().get("/pieces"), "items") }

pub fn place_of(id: Int) -> Text { admin().get("/pieces/{id}").text_at("place") }

pub data Logged is Json { wear_percent: model.Tenths, measured_at: Moment }

pub fn history_of(id: Int) -> List<Logged> {
  json.decode<List<Logged>>(admin().get("/pieces/{id}/measurements").json_at("items"))
}
