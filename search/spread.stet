// Spreads each trait over the whole batch, as far as that can be done without crowding it more.

must not panic

import ../limits { Limit, Traits }
import ./greedy { can_be_placed }
import ./groups { Group, is_in_place, is_sequence_of }
import ./pace { Pace }
import ./repair { can_search, penalty_of }

// Returns a sequence that's no more crowded than `repaired`, in which the traits keep pace.
pub fn spread(
  take repaired: List<Size>,
  groups: [Group],
  limits: [Limit],
  tail: [Traits],
) -> List<Size> {
  proved require can_search(repaired, groups, limits, tail), is_in_place(repaired, groups)
  proved require can_be_placed(groups, repaired.size)
  claim is_sequence_of(result, groups) and is_in_place(result, groups)

  if groups.count(group => not group.places.is_pin()) < 2 { return repaired }

  paced = greedy.first_sequence(groups, limits, tail, Pace.new(groups, limits, repaired.size))
  is_no_worse =
    penalty_of(paced, groups, limits, tail) <= penalty_of(repaired, groups, limits, tail)
  if is_no_worse { paced } else { repaired }
}
