// The page's state: the yard, and the train that the foreman is looking at.
import storage
import ./rules/timetable { Departure }
import ./rules/wagon { Wagon }
import ./rules/yard { Yard }

live saved_yard = storage.slot("yard", Yard())

pub var departure = Departure.morning

pub live yard = @saved_yard.value
pub live wagons: List<Wagon> = @yard.wagons(@departure)

pub fn choose_train(chosen: Departure) { @departure = chosen }
