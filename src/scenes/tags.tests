// When two tags are the same, and when one is taken.
import tasks
import server/scenarios { checkpoint, wait }
import server/test_db
import /src/model { Deck }
import ./helpers/beside_model { call_both, record_both }
import ./helpers/calls {
  add_piece, add_voyage, cut, deploy, discard, measure, record, reserve, restore, try_discard,
}
import ./helpers/decks { load_north_shoal, rig_north_shoal, with_twins_aboard }
import ./helpers/replies { is_bad_field, is_taken_by, place_of, tags_aboard }
import ./helpers/samples { chain, connector }
import ./helpers/server { admin, with_server }

with scenarios

test "a shackle can't come aboard again under another spelling of its tag" {
  with_server(() => {
    expect record(connector("S1")).status() == 201
    for tag in ["s1 ", "s1", "S1 ", " S1", "S 1", "S1\t", "S1\u{a0}"] {
      expect is_taken_by(record(connector(tag)), 1, "S1")
    }

    expect is_taken_by(record(chain("s1", 27.5, 400)), 1, "S1")
    expect tags_aboard() == ["S1"]
    expect admin().get("/pieces/1/measurements").int_at("items.size") == 1
  })
}

test "tags that differ in any other way belong to different pieces" {
  with_server(() => {
    for tag in ["S1", "S-1", "S01", "S11", "Ø1", "ø1"] {
      expect record(connector(tag)).status() == 201
    }
  })
}

test "a tag is refused if it's only blanks, or has over 100 characters with its blanks" {
  with_server(() => {
    tags: List<Text> = [" ", "\t\u{a0}", "\r\n", "", "S1" + " ".repeat(99)]
    for tag in tags { expect is_bad_field(record(connector(tag)), "tag") }

    expect tags_aboard() == []
  })
}

test "a tag is shown as it was typed, and is free in every spelling once its piece is discarded" {
  with_server(() => {
    first = record(connector(" Ab 7"))
    expect first.status() == 201 and first.text_at("tag") == " Ab 7"
    expect is_taken_by(record(connector("AB7")), 1, " Ab 7")
    discard(1)
    expect record(connector("AB7")).status() == 201
    expect admin().get("/pieces/1").text_at("tag") == " Ab 7"
  })
}

test "a refusal gives the recorded tag exactly, and keeps it out of the log" {
  tag: Text = "Shackle" + each(" \{id} \{tag}", " \"\\'%_\t\r\n", "\u{1f6df}".repeat(93))
  with_server(() => {
    since = checkpoint()
    expect record(connector(tag)).status() == 201
    expect is_taken_by(record(connector(tag.upper_ascii())), 1, tag)
    wait(10s)
    expect since.was_logged("POST /pieces")
    expect not since.was_logged("Shackle") and not since.was_logged("SHACKLE")
  })
}

test "a restore and a cut also give the recorded tag exactly" {
  with_server(() => {
    load_north_shoal()
    discard(add_piece(connector(`{id} {tag}`)))
    expect add_piece(connector(`{ID}{TAG}`)) == 6
    expect is_taken_by(restore(5), 6, `{ID}{TAG}`)
    expect is_taken_by(cut(3, "10", "X1", `{id} {tag}`), 6, `{ID}{TAG}`) and place_of(3) == "aboard"
  })
}

test "a reserved piece holds its tag until it's deployed" {
  with_server(() => {
    rig_north_shoal()
    expect is_taken_by(record(connector("c1")), 3, "C1")
    expect deploy(1).status() == 204
    expect record(connector("c1")).status() == 201
  })
}

test "when five hands record one tag at once, just one is accepted" {
  set_time_limit(2m)
  tags = each(["K9", "k9", "K9 ", " k9", "K 9"], ["K9", "K9", "K9", "K9", "K9"])
  with_server(() => {
    replies = simulate(only: [], () => tasks.map_index(5, at => record(connector(tags[at]))))
    accepted = replies.filter(reply => reply.status() == 201)
    expect accepted.size == 1
    (id, tag) = (accepted[0].int_at("id"), accepted[0].text_at("tag"))
    expect replies.count(reply => is_taken_by(reply, id, tag)) == 4 and tags_aboard() == [tag]
  })
}

// ## Twins from an older build

test "twins from an older build stay aboard, and hold their tag until the last has gone" {
  with_twins_aboard(() => {
    expect tags_aboard() == ["A1", "S1", "C1", "S2", "s1 ", " "]
    expect admin().get("/moorings/1").text_at("status") == "ready"
    expect test_db.rows("select wear_percent::text from measurement order by piece_id")
      == [["5.0"], ["20.0"], ["12.5"], ["0.0"], ["0.0"], ["0.0"]]
    expect measure(5, 10).status() == 201
    expect record(connector(" ")).status() == 400

    expect is_taken_by(record(connector("S 1")), 2, "S1")
    expect deploy(1).status() == 204
    expect is_taken_by(record(connector("S 1")), 5, "s1 ")
    discard(5)
    expect record(connector("S 1")).status() == 201
  })
}

test "a twin or a blank tag from an older build is used like any other piece" {
  (id, is_deployed) = (each(5, 6), each(true, false))
  with_twins_aboard(() => {
    expect measure(id, 10).status() == 201
    expect reserve([1, id, 3, 4], add_voyage()).text_at("status") == "ready"
    gone = if is_deployed { deploy(2) } else { try_discard(id) }
    expect gone.status() == 204

    original = admin().get("/pieces/2")
    expect original.text_at("place") == "aboard" and original.json_at("wear_percent") == "20.0"
  })
}

// ## Against the model

// There are few characters, so that two tags are often the same or nearly so.
table Keystroke   | text: Str {
  big_s           | "S"
  small_s         | "s"
  space           | " "
  no_break_space  | "\u{a0}"
  tab             | "\t"
  carriage_return | "\r"
  line_feed       | "\n"
  big_slashed_o   | "Ø"
  small_slashed_o | "ø"
  hyphen          | "-"
}

type Spelling = [Keystroke; 3]

// `discard` and `restore` count round the pieces that have been recorded.
type TagStep = record(Spelling) | discard(u8) | restore(u8)
type TagSteps = List<TagStep> where it.size <= 24

test "a drawn tag is refused exactly when a piece aboard has it, and is kept as typed" (
  steps: TagSteps,
) {
  set_time_limit(2m)
  with_server(() => {
    var deck = Deck {}
    for step in steps {
      ids = deck.pieces.keys()
      match step {
        :record(spelling) => record_both(edit deck, spelling.map(key => key.text).join(""))
        :discard(turn) => if ids != [] {
          _ = call_both(edit deck, :discard(ids[Int(turn) % ids.size]))
        }
        :restore(turn) => if ids != [] {
          _ = call_both(edit deck, :restore(ids[Int(turn) % ids.size]))
        }
      }
    }

    aboard = deck.pieces.values().filter(item => item.place == "aboard")
    expect tags_aboard() == aboard.map(item => item.gear.tag)
  })
}

test "every character counts in a tag, apart from the five blanks and the case of A to Z" {
  set_time_limit(2m)

  // Unicode gives these as spaces, or as other forms of I, S and K.
  lookalikes = "\u{2003}\u{200b}\u{202f}\u{3000}\u{130}\u{131}\u{17f}\u{212a}\u{ff33}".char_list()
  with_server(() => {
    var deck = Deck {}
    record_both(edit deck, "S1")
    for character in List.filled_by(255, at => Char(u8(at + 1))) + lookalikes {
      record_both(edit deck, "S{character}1")
      record_both(edit deck, "{character}")
    }

    expect deck.pieces.size == 1 + 2 * (255 - 5 - 26 + lookalikes.size)
  })
}
