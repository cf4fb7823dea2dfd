// Puts a late wagon into a row of wagons, with any spacers that go with it.
import ./wagon { Wagon }

pub const max_spacers = 4
pub const spacer_tonnes = 20

pub type Spacers = Int where 0 <= it <= max_spacers

// `gap` is the number of wagons that stay in front, so 0 is right behind the engine. `ahead` and
// `behind` count the spacers on each side of the late wagon.
pub data Placement { gap: Size, ahead: Spacers = 0, behind: Spacers = 0 }

pub fn Placement.spacers(self) -> Int { @ahead + @behind }

// A spacer is booked under its wagon's number, and comes off at the same stop.
pub fn spacer_for(late: Wagon) -> Wagon {
  // The claims about trains take their spacers from here, so this says again what one is.
  claim result.kind == :spacer and result.kind.metres == 11 and result.tonnes == 20
  claim result.brakes == :working and result.marks.is_empty()
  claim result.stop == late.stop and result.number == late.number

  Wagon { number: late.number, kind: :spacer, tonnes: spacer_tonnes, stop: late.stop }
}

pub fn insert(wagons: [Wagon], late: Wagon, placement: Placement) -> List<Wagon> {
  require placement.gap <= wagons.size
  claim is_insertion(result, wagons, late, placement)
  claim result == inserted(wagons, late, placement)

  ahead = List.filled(placement.ahead, spacer_for(late))
  behind = List.filled(placement.behind, spacer_for(late))
  wagons[..placement.gap] + ahead + [late] + behind + wagons[placement.gap..]
}

// The train as the placement would leave it, for claims about placements that were never tried.
pub spec fn inserted(wagons: [Wagon], late: Wagon, placement: Placement) -> [Wagon] {
  require placement.gap <= wagons.size
  claim is_insertion(result, wagons, late, placement)

  added = range_list(-placement.ahead, placement.behind + 1)
    .map(offset => if offset == 0 { late } else { spacer_for(late) })
  wagons[..placement.gap] + added + wagons[placement.gap..]
}

// The old wagons are all there in their order, and between them are just the late wagon and the
// spacers that were asked for.
pub spec fn is_insertion(
  after: [Wagon],
  before: [Wagon],
  late: Wagon,
  placement: Placement,
) -> Bool {
  gap = placement.gap
  late_at = gap + placement.ahead
  end = late_at + 1 + placement.behind

  gap <= before.size
    and after.size == before.size + 1 + placement.ahead + placement.behind
    and after[..gap] == before[..gap]
    and after[end..] == before[gap..]
    and after[late_at] == late
    and every at in gap..end { at == late_at or after[at] == spacer_for(late) }
}
