// Runs of every kind of call, each of which has to end as it does in the model.
import random
import server/scenarios
import /src/actions { Actions }
import /src/model { Call, Deck, Figures }
import ./helpers/beside_model { act, checked_offers, load_deck, read_listings }
import ./helpers/races { has_serial_order, load_contested_deck, race_each, send_at_once }
import ./helpers/server { with_server }

with scenarios

fn expect_to_show(deck: Deck) {
  expect read_listings() == deck.listings()
  for voyage_id in 1..=2 {
    for site_id in 1..=2 { _ = checked_offers(deck, voyage_id, site_id) }
  }
}

test "drawn calls get the model's replies, and leave what it shows" (drawn: Actions) {
  set_time_limit(5m)
  with_server(() => {
    var deck = load_deck()
    for action in drawn { _ = act(edit deck, action) }
    expect_to_show(deck)
  })
}

// Short runs seldom reach a deployed mooring whose site then changes, so this one is long.
test "the service agrees with the model after each call of a long voyage" {
  set_time_limit(5m)
  with_server(() => {
    var deck = load_deck(), rng = random.new(1), seen = List<Text>()
    for _ in 0..1000 {
      _ = seen.push_unique(act(edit deck, actions.draw(edit rng)))
      expect_to_show(deck)
      for mooring in deck.moorings_of(1) + deck.moorings_of(2) {
        for fault in mooring.faults { _ = seen.push_unique("{mooring.status} {fault.problem}") }
      }
    }

    // The run was varied enough to mean something.
    for outcome in [
      "record 201",
      "record 409 tag_taken",
      "cut 201",
      "cut 400",
      "cut 409 already_reserved",
      "cut 409 not_aboard",
      "cut 409 not_cuttable",
      "cut 409 tag_taken",
      "restore 204",
      "restore 409 not_discarded",
      "restore 409 tag_reused",
      "restore 409 tag_taken",
      "take_offer 201",
      "reserve 201",
      "reserve 409 already_reserved",
      "reserve 409 not_aboard",
      "reserve 409 too_weak",
      "release 204",
      "release 409 already_deployed",
      "deploy 204",
      "deploy 409 not_aboard",
      "deploy 409 too_weak",
      "unfit not_aboard",
      "unfit too_short",
      "unfit too_weak",
      "deployed too_heavy",
      "deployed too_weak",
    ] {
      expect seen.has(outcome)
    }
  })
}

// ## Calls at once

// On the contested deck, each of these changes the outcome of some of the others.
const rivals: List<Call> = [
  :deploy(1),
  :deploy(2),
  :release(1),
  :measure(5, 30, :now),
  :discard(5),
  :record(actions.gear[4]),
  :revise(1, Figures { high_tide_depth_m: 36 }),
  :reserve(1, 1, [2, 5, 10, 6]),
  :reserve(1, 1, [3, 6, 10, 7]),
]

test "any two calls at once end as they would one after the other" {
  set_time_limit(5m)
  at = each(0..rivals.size)
  race_each(rivals[at], rivals[at..], load_contested_deck)
}

test "five calls at once end as they would one after another, however they interleave" {
  set_time_limit(5m)
  with_server(() => {
    deck = load_contested_deck()
    answered = simulate(only: [], () => send_at_once(rivals[..5]))
    expect has_serial_order(deck, answered, read_listings())
  })
}
