// Proofs about the cuts that a late wagon adds. None of this runs.
import ./fitness { remaining }
import ./line { Stop }
import ./placement { Placement, inserted, is_insertion }
import ./timing { begins_for, cuts, cuts_at, ends_for, runs }
import ./wagon { Wagon }

// The planner counts cuts without the spacers, and this is why it may.
pub proof fn spacers_add_no_cut(wagons: [Wagon], late: Wagon, place: Placement) {
  require place.gap <= wagons.size

  spec alone = inserted(wagons, late, Placement { gap: place.gap })
  spec spaced = inserted(wagons, late, place)
  claim cuts(spaced) == cuts(alone)

  // No placement is rewarded for saving a cut, which the foreman's steps have no way to show.
  claim cuts(spaced) >= cuts(wagons)

  prove every stop: Stop {
    cuts_at(spaced, stop) == cuts_at(alone, stop) >= cuts_at(wagons, stop)
  } by {
    cuts_after_insertion(wagons, alone, late, Placement { gap: place.gap }, stop)
    cuts_after_insertion(wagons, spaced, late, place, stop)
  }
}

// What's added at a stop depends only on the late wagon's stop and its neighbors there.
proof fn cuts_after_insertion(
  before: [Wagon],
  after: [Wagon],
  late: Wagon,
  place: Placement,
  stop: Stop,
) {
  spec front = remaining(before[..place.gap], stop)
  spec back = remaining(before[place.gap..], stop)

  require is_insertion(after, before, late, place)

  claim cuts_at(after, stop)
    == cuts_at(before, stop) + Int(
      if late.stop == stop {
        not ends_for(front, stop) and not begins_for(back, stop)
      } else {
        Int(late.stop) > Int(stop) and ends_for(front, stop) and begins_for(back, stop)
      }
    )

  // With the spacers or without, the newcomers are one block that's all for one stop.
  added = after[place.gap..place.gap + 1 + place.ahead + place.behind]
  prove every wagon in added { wagon.stop == late.stop }

  // On this leg, the block stands between what's left of the front and of the back.
  prove remaining(after, stop) == front + remaining(added, stop) + back
  runs_of_joined(front, back, stop)
  if Int(late.stop) >= Int(stop) {
    runs_of_block(added, late.stop, stop)
    runs_of_joined(front, added, stop)
    runs_of_joined(front + added, back, stop)
  } else {
    prove remaining(added, stop).is_empty()
  }
}

// Where two rows meet, a run at the end of one merges with a run at the start of the other.
proof fn runs_of_joined(front: [Wagon], back: [Wagon], stop: Stop) {
  claim runs(front + back, stop)
    == runs(front, stop) + runs(back, stop) - Int(ends_for(front, stop) and begins_for(back, stop))

  if back.size > 0 { runs_of_joined(front, back[..back.size - 1], stop) }
}

// Wagons that are all for one stop make one run there, and none elsewhere.
proof fn runs_of_block(block: [Wagon], bound_for: Stop, stop: Stop) {
  require every wagon in block { wagon.stop == bound_for }
  claim runs(block, stop) == Int(block.size > 0 and bound_for == stop)

  if block.size > 0 { runs_of_block(block[..block.size - 1], bound_for, stop) }
}
