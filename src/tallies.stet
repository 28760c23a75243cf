// Terms for proofs about counting sorts. Each item has a label, and the items are put in order of
// label, with those of one label in the order that they came.

// How many of the first `end` items have this label.
pub spec fn tally(labels: [Int], label: Int, end: Int) -> Int {
  decreases end
  claim 0 <= result <= max(end, 0)

  if end <= 0 { return 0 }
  tally(labels, label, end - 1) + Int(end <= labels.size and labels[end - 1] == label)
}

// How many of the first `end` items have a lower label.
pub spec fn tally_below(labels: [Int], label: Int, end: Int) -> Int {
  decreases end
  claim 0 <= result <= max(end, 0)

  if end <= 0 { return 0 }
  tally_below(labels, label, end - 1) + Int(end <= labels.size and labels[end - 1] < label)
}

// Where the items with this label start, once they're sorted.
pub spec fn start_of(labels: [Int], label: Int) -> Int { tally_below(labels, label, labels.size) }

// Where an item goes.
pub spec fn destination(labels: [Int], at: Int) -> Int {
  opaque

  if at < 0 or at >= labels.size { return 0 }
  start_of(labels, labels[at]) + tally(labels, labels[at], at)
}

// Which item goes to this place.
pub spec fn origin(labels: [Int], place: Int) -> Int {
  opaque

  range_list(0, labels.size).find_where(at => destination(labels, at) == place) else 0
}

pub proof fn tally_grows(labels: [Int], label: Int, from: Int, to: Int) {
  require from <= to
  decreases to - from
  claim tally(labels, label, from) <= tally(labels, label, to)

  if from < to { tally_grows(labels, label, from, to - 1) }
}

pub proof fn labels_follow(labels: [Int], label: Int, later: Int, end: Int) {
  require label < later
  decreases end
  claim tally_below(labels, label, end) + tally(labels, label, end)
    <= tally_below(labels, later, end)
  claim tally_below(labels, label, end) + tally(labels, label, end)
    == tally_below(labels, label + 1, end)

  if end > 0 { labels_follow(labels, label, later, end - 1) }
}

pub proof fn labels_between(labels: [Int], low: Int, high: Int, end: Int) {
  require every label in labels { low <= label < high }, 0 <= end <= labels.size
  decreases end
  claim tally_below(labels, low, end) == 0 and tally_below(labels, high, end) == end

  if end > 0 { labels_between(labels, low, high, end - 1) }
}

pub proof fn destination_is(labels: [Int], at: Int) {
  require 0 <= at < labels.size

  spec label = labels[at]
  claim destination(labels, at) == start_of(labels, label) + tally(labels, label, at)
  claim tally(labels, label, at) < tally(labels, label, labels.size)
  claim start_of(labels, label)
    <= destination(labels, at)
    < start_of(labels, label + 1)
    <= labels.size
}

pub proof fn destinations_differ(labels: [Int], a: Int, b: Int) {
  require 0 <= a < labels.size, 0 <= b < labels.size
  claim (destination(labels, a) == destination(labels, b)) == (a == b)
  claim (destination(labels, a) < destination(labels, b))
    == (labels[a] < labels[b] or (labels[a] == labels[b] and a < b))
}

// Every place is filled.
pub proof fn origin_is(labels: [Int], place: Int) {
  require 0 <= place < labels.size
  claim 0 <= origin(labels, place) < labels.size
    and destination(labels, origin(labels, place)) == place

  spec all = range_list(0, labels.size)

  // No two items go to the same place, so every place gets one.
  prove every a in 0..labels.size {
    every b in 0..a { destination(labels, a) != destination(labels, b) }
  } by {
    destinations_differ(labels, a, b)
  }

  pigeonhole_in_range(all, at => destination(labels, at), 0, labels.size)
}

pub proof fn origin_of_destination(labels: [Int], at: Int) {
  require 0 <= at < labels.size
  claim 0 <= destination(labels, at) < labels.size and origin(labels, destination(labels, at)) == at

  destination_is(labels, at)
  origin_is(labels, destination(labels, at))
  destinations_differ(labels, at, origin(labels, destination(labels, at)))
}

// The places from a label's start up to the next one's are filled by that label's items.
pub proof fn origin_has_label(labels: [Int], label: Int, place: Int) {
  require start_of(labels, label) <= place < start_of(labels, label + 1)

  spec at = origin(labels, place)
  claim 0 <= at < labels.size and labels[at] == label and destination(labels, at) == place
  claim tally(labels, label, at) == place - start_of(labels, label)

  origin_is(labels, place)
}

// The first `done` items have been put at their destinations.
pub spec fn is_dealt(sorted: [u64], items: [u64], labels: [Int], done: Int) -> Bool {
  sorted.size == items.size and done <= items.size and every at in 0..done {
    0 <= destination(labels, at) < sorted.size and sorted[destination(labels, at)] == items[at]
  }
}

// No earlier item has taken this one's place.
pub proof fn next_is_free(labels: [Int], at: Int) {
  require 0 <= at < labels.size
  claim destination(labels, at) == start_of(labels, labels[at]) + tally(labels, labels[at], at)
  claim 0 <= destination(labels, at) < labels.size
  claim every earlier in 0..at { destination(labels, earlier) != destination(labels, at) }

  destination_is(labels, at)
  prove every earlier in 0..at { destination(labels, earlier) != destination(labels, at) } by {
    destinations_differ(labels, earlier, at)
  }
}

pub proof fn dealt_is_permutation(sorted: [u64], items: [u64], labels: [Int]) {
  require labels.size == items.size, is_dealt(sorted, items, labels, items.size)
  claim is_permutation(sorted, items)

  spec places = range_list(0, items.size)
  spec destinations = places.map(at => destination(labels, at))
  prove every j in 0..items.size {
    every i in 0..j { destinations[i] != destinations[j] }
  } by {
    destinations_differ(labels, i, j)
  }

  distinct_places(destinations)
  permutation_map(destinations, places, place => sorted.get(place) else 0)
  prove destinations.map(place => sorted.get(place) else 0) == items
  prove places.map(place => sorted.get(place) else 0) == sorted
}

// Different places in a list of their own size are all of its places.
pub proof fn distinct_places(places: [Int]) {
  require every j in 0..places.size {
    0 <= places[j] < places.size and every i in 0..j { places[i] != places[j] }
  }

  claim is_permutation(places, range_list(0, places.size))

  spec all = range_list(0, places.size)
  pigeonhole_in_range(places, place => place, 0, places.size)
  prove every place in places + all { places.count_of(place) == all.count_of(place) } by {
    counted_once(all, place)
  }
}

proof fn counted_once(numbers: [Int], at: Int) {
  require 0 <= at < numbers.size,
    every j in 0..numbers.size {
      every i in 0..j { numbers[i] != numbers[j] }
    }

  claim numbers.count_of(numbers[at]) == 1
}
