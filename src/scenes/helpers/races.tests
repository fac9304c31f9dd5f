// Checks that calls at once end as the model would, if it took them one after another.
import tasks
import /src/model { Call, Deck, Listings }
import ./beside_model { call_both, load_deck, read_listings, send }
import ./server { with_server }

// Reserves mooring 1 on voyage 1 and mooring 2 on voyage 2, which share piece 5.
pub fn load_contested_deck() -> Deck {
  var deck = load_deck()
  expect call_both(edit deck, :reserve(1, 1, [1, 4, 9, 5])) == "201"
  expect call_both(edit deck, :reserve(2, 2, [2, 5, 10, 6])) == "201"
  deck
}

pub data Answered { call: Call, outcome: Text, new_ids: List<Int> }

pub fn send_at_once(calls: [Call]) -> List<Answered> {
  tasks.map_index(calls.size, at => {
    (outcome, new_ids) = send(calls[at])
    Answered { call: calls[at], outcome, new_ids }
  })
}

// Whether the model, taking the calls in some order, gives their outcomes and ends as is listed.
pub fn has_serial_order(deck: Deck, calls: [Answered], listed: Listings) -> Bool {
  if calls.is_empty() { return deck.listings() == listed }
  for at, first in calls {
    var next = copy deck
    if next.apply(first.call, first.new_ids) == first.outcome
        and has_serial_order(next, calls[..at] + calls[at + 1..], listed) {
      return true
    }
  }

  false
}

// Sends the call at the same moment as each rival, with either one first. Each race has a server of
// its own, with the deck that `load` gives it.
pub fn race_each(call: Call, rivals: [Call], load: fn() -> Deck) {
  rival = rivals[each(0..rivals.size)]
  calls = each([call, rival], [rival, call])
  with_server(() => {
    deck = load()
    answered = send_at_once(calls)
    expect has_serial_order(deck, answered, read_listings())
  })
}
