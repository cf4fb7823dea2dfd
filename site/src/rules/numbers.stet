// A wagon's number, which no other wagon in the yard may have.
import ./timetable { Departure }

pub const max_number = 9999

pub type WagonNumber = Int where 1 <= it <= max_number

// Where the wagon that has a number is. One that's been taken out of a draft keeps its number.
pub type Whereabouts = train(Departure) | waiting_list | draft | taken_out

// Reads a number as someone would type it, which is in digits alone.
pub fn read(typed: Str) -> WagonNumber? { WagonNumber.of(try typed.trim().parse_digits(10)) }

expect read("1") == 1 and read(" 9999 ") == 9999 and read("0077") == 77

expect read(each("", "0", "10000", "-5", "+5", "12.0", "1e3", "9 01", "99999999999999999999"))
  is none
