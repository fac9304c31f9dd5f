// The decks that scenes start from.
import sql
import server/scenarios { TestClient }
import /src/model { Hundredths }
import ./calls { add_account, add_piece, add_site, add_voyage, reserve }
import ./samples {
  NewPiece, a1, anchor, c1, chain, connector, long_chain, north_shoal, s1, s2, shoal,
}
import ./server { with_upgraded_server }

// Adds voyage 1, North Shoal as site 1, and the pieces, whose ids count from 1.
pub fn load_north_shoal(pieces: [NewPiece] = [a1, s1, c1, s2]) {
  expect add_voyage() == 1 and add_site(north_shoal) == 1
  for at, piece in pieces { expect add_piece(piece) == at + 1 }
}

// That, and README.md's first mooring, whose line is 27.8 m and 407 kg.
pub fn rig_north_shoal() {
  load_north_shoal()
  expect reserve([1, 2, 3, 4]).int_at("id") == 1
}

// North Shoal, with A1 and three unworn shackles as pieces 1 to 4, and the chain as piece 5.
pub fn load_long_chain(piece: NewPiece = long_chain) {
  load_north_shoal([a1, connector("S1"), connector("S2"), connector("S3"), piece])
}

// Adds four pieces of 100 kN, which make a mooring for the shoal, and returns their ids.
pub fn add_shoal_pieces(label: Str, chain_m: Hundredths, by: TestClient) -> List<Int> {
  [
    anchor("A{label}", 1000),
    connector("S{label}", 0.2, 2),
    chain("C{label}", chain_m, 350),
    connector("T{label}", 0.2, 2),
  ].map(piece => add_piece(piece.rated(100), by))
}

// Adds voyage 1, the shoal as site 1, and pieces 1 to 8, which make two moorings for it. Returns a
// deckhand.
pub fn put_to_sea() -> TestClient {
  dan = add_account("dan", "deckhand")
  expect add_voyage(by: dan) == 1 and add_site(shoal) == 1
  expect add_shoal_pieces("1", 36, by: dan) == [1, 2, 3, 4]
  expect add_shoal_pieces("2", 40, by: dan) == [5, 6, 7, 8]
  dan
}

// The deck as an older build left it. It has README.md's first mooring, whose S1 is piece 2, then
// a twin of that as piece 5, and a blank tag as piece 6.
pub fn with_twins_aboard(scene: fn()) {
  rows: List<Sql> = [
    "insert into voyage (name) values ('Spring round')",
    "insert into site values (1, 'North Shoal', 18, 22, 25, 30, 500, 1500, 3, 4)",
    """
      insert into piece (tag, kind, length_m, weight_kg, rated_strength_kn) values
      ('A1', 'anchor', 0, 2000, 300), ('S1', 'connector', 0.15, 3.5, 200),
      ('C1', 'chain', 27.5, 400, 250), ('S2', 'connector', 0.15, 3.5, 200),
      ('s1 ', 'connector', 0.15, 3.5, 200), (' ', 'connector', 0.15, 3.5, 200)
      """,
    """
      insert into measurement (piece_id, wear_percent, measured_at)
      select id, (array[5, 20, 12.5, 0, 0, 0])[id], now() from piece
      """,
    """
      with added as (insert into mooring (voyage_id, site_id) values (1, 1))
      insert into reservation select 1, id - 1, 1, id from piece where id <= 4
      """,
  ]

  with_upgraded_server(:before_tag_spellings, rows, scene)
}
