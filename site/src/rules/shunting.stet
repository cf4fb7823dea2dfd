// Measures the shunting that a placement takes, in minutes, in the yard and down the line.
import ./cutting
import ./line { Stop }
import ./placement { Placement, inserted }
import ./timing
import ./trip
import ./wagon { Wagon }

pub const coupling_minutes = 5
pub const engine_minutes = 3
pub const minutes_per_wagon = 2
pub const minutes_per_spacer = 4
pub const minutes_per_cut = 6

// The end of the train that the shunter works from. At the front, the engine has to come off first.
pub type End = front | rear

pub data Shunt { end: End, wagons_drawn: Int, spacers: Int, extra_cuts: Int }

pub fn measure(wagons: [Wagon], late: Wagon, place: Placement) -> Shunt {
  require place.gap <= wagons.size
  spec after = inserted(wagons, late, place)
  claim result.minutes() == timing.minutes_for(wagons, late, place)

  // Each figure that the foreman's steps give is the true one.
  claim result.wagons_drawn
    == if result.end == :front { place.gap } else { wagons.size - place.gap }
  claim opening_minutes(result.end, result.wagons_drawn) == timing.opening(wagons, place.gap)
  claim result.spacers == place.ahead + place.behind
  claim result.extra_cuts == timing.cuts(after) - timing.cuts(wagons) >= 0

  proof cutting.spacers_add_no_cut(wagons, late, place)

  (in_front, behind) = (place.gap, wagons.size - place.gap)
  is_front_quicker = opening_minutes(:front, in_front) < opening_minutes(:rear, behind)
  Shunt {
    end: if is_front_quicker { :front } else { :rear },
    wagons_drawn: if is_front_quicker { in_front } else { behind },
    spacers: place.spacers(),
    extra_cuts: extra_cuts(wagons, late, place.gap),
  }
}

pub fn Shunt.minutes(self) -> Int {
  opening_minutes(@end, @wagons_drawn)
    + coupling_minutes
    + @spacers * minutes_per_spacer
    + @extra_cuts * minutes_per_cut
}

// The time that it takes to open the train at a gap, and to close it again.
pub fn opening_minutes(end: End, wagons_drawn: Int) -> Int {
  wagons_drawn * minutes_per_wagon + (if end == :front { engine_minutes } else { 0 })
}

// Spacers leave in the same cut as their wagon, so they make no difference here.
fn extra_cuts(wagons: [Wagon], late: Wagon, gap: Size) -> Int {
  require gap <= wagons.size
  claim result == timing.cuts(inserted(wagons, late, Placement { gap })) - timing.cuts(wagons)

  after = placement.insert(wagons, late, Placement { gap })
  Stop.all.sum(stop => cuts_at(after, stop) - cuts_at(wagons, stop))
}

// Each unbroken run of wagons that comes off at a stop takes one cut.
fn cuts_at(wagons: [Wagon], stop: Stop) -> Int {
  claim result == timing.cuts_at(wagons, stop)

  arriving = trip.aboard(wagons, stop)
  var cuts = 0
  for at, wagon in arriving {
    if wagon.stop == stop and (at == 0 or arriving[at - 1].stop != stop) { cuts += 1 }
  }

  cuts
}
