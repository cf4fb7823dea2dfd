// A wagon's number, which no other wagon in the yard may have.
import ./timetable { Departure }

// Where the wagon that has a number is.
pub type Whereabouts = train(Departure) | waiting_list
