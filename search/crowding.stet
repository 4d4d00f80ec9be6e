// Works out a sequence's crowding from scratch. A search starts from that, and then keeps it up to
// date move by move.

must not panic

import ../limits { Limit, Traits }
import ./groups { Group, are_groups, is_sequence_of }
import ./sizes { max_limits, max_places }
import ./tally { Crowding, Tally, max_crowding }

// Unlike `tallies_of`, this holds only one limit's counts at a time.
pub fn crowding_of(sequence: [Size], groups: [Group], limits: [Limit], tail: [Traits]) -> Crowding {
  proved require can_search(sequence, groups, limits, tail) and groups.size >= 2
  claim result >= 0

  var crowding: Crowding = 0
  for limit, places in places_by_limit(sequence, groups, limits.size) {
    invariant 0 <= crowding <= limit * max_crowding

    crowding += new_tally(limits[limit], tail, places, sequence.size).crowding
  }

  crowding
}

// The crowding of the pinned items alone, which the others can only add to.
pub fn forced_crowding(
  sequence: [Size],
  groups: [Group],
  limits: [Limit],
  tail: [Traits],
) -> Crowding {
  proved require can_search(sequence, groups, limits, tail) and groups.size >= 2
  claim result >= 0 and (result == 0 or groups.any(group => group.places.is_pin()))

  if not groups.any(group => group.places.is_pin()) { return 0 }
  only_pins =
    groups.map(group => if group.places.is_pin() { group } else { Group { ..group, limits: [] } })
  crowding_of(sequence, only_pins, limits, tail)
}

// A tally for each limit.
pub fn tallies_of(
  sequence: [Size],
  groups: [Group],
  limits: [Limit],
  tail: [Traits],
) -> List<Tally> {
  proved require can_search(sequence, groups, limits, tail) and groups.size >= 2
  claim result.size == limits.size and result.all(tally => tally.batch_size() == sequence.size)

  places_with = places_by_limit(sequence, groups, limits.size)
  List.filled_by(
    limits.size,
    limit => new_tally(limits[limit], tail, places_with[limit], sequence.size),
  )
}

// For each limit, the places that have its trait.
fn places_by_limit(sequence: [Size], groups: [Group], limit_count: Size) -> List<List<Size>> {
  proved require are_groups(groups, sequence.size, limit_count), is_sequence_of(sequence, groups)
  claim result.size == limit_count
  claim result.all(places => places.all(place => place < sequence.size))

  var places_with = List.filled(limit_count, List<Size>())
  for place, group in sequence {
    invariant places_with.all(places => places.all(other => other < sequence.size))

    for limit in groups[group].limits { places_with[limit].push(place) }
  }

  places_with
}

fn new_tally(limit: Limit, tail: [Traits], places: [Size], batch_size: Size) -> Tally {
  proved require 0 < batch_size <= max_places - tail.size, places.all(place => place < batch_size)
  claim result.batch_size() == batch_size

  var has_trait = List.filled(batch_size, false)
  for place in places { has_trait[place] = true }

  Tally.new(limit, tail, has_trait)
}

pub spec fn can_search(sequence: [Size], groups: [Group], limits: [Limit], tail: [Traits]) -> Bool {
  are_groups(groups, sequence.size, limits.size)
    and is_sequence_of(sequence, groups)
    and tail.size + sequence.size <= max_places
    and limits.size <= max_limits
}
