// The day's three trains, as they stand when a shift begins.
import json { Json }
import ./wagon { Wagon }

pub table Departure | time: Str | title: Str {
  morning           | "06:10"   | "Early Mixed"
  noon              | "11:45"   | "Quarry Goods"
  evening           | "19:20"   | "Night Market"
}

pub Departure is Json

pub fn booked_wagons(departure: Departure) -> List<Wagon> {
  match departure {
    :morning => early_mixed()
    :noon => quarry_goods()
    :evening => night_market()
  }
}

fn early_mixed() -> List<Wagon> {
  [
    Wagon { number: 214, kind: :van, tonnes: 42, stop: :saltmarsh, marks: [:food] },
    Wagon { number: 387, kind: :hopper, tonnes: 74, stop: :cinder_cross },
    Wagon { number: 542, kind: :tank, tonnes: 68, stop: :high_tor, marks: [:flammable] },
    Wagon { number: 231, kind: :van, tonnes: 46, stop: :high_tor },
    Wagon { number: 618, kind: :chilled, tonnes: 48, stop: :saltmarsh, marks: [:food, :flame] },
    Wagon { number: 705, kind: :flat, tonnes: 62, stop: :cinder_cross, marks: [:shifting] },
    Wagon { number: 266, kind: :van, tonnes: 34, stop: :cinder_cross, brakes: :cut_out },
    Wagon { number: 133, kind: :livestock, tonnes: 36, stop: :saltmarsh, marks: [:animals] },
    Wagon { number: 391, kind: :hopper, tonnes: 58, stop: :high_tor, brakes: :weak },
    Wagon { number: 820, kind: :empty_van, tonnes: 16, stop: :millbrook },
  ]
}

fn quarry_goods() -> List<Wagon> {
  [
    Wagon { number: 352, kind: :hopper, tonnes: 64, stop: :high_tor },
    Wagon { number: 358, kind: :hopper, tonnes: 60, stop: :high_tor },
    Wagon { number: 290, kind: :van, tonnes: 28, stop: :high_tor, marks: [:explosive] },
    Wagon { number: 364, kind: :hopper, tonnes: 82, stop: :cinder_cross },
    Wagon { number: 371, kind: :hopper, tonnes: 80, stop: :cinder_cross, brakes: :weak },
    Wagon { number: 566, kind: :tank, tonnes: 66, stop: :cinder_cross, marks: [:toxic] },
    Wagon { number: 571, kind: :tank, tonnes: 70, stop: :millbrook, marks: [:flammable] },
    Wagon { number: 248, kind: :van, tonnes: 38, stop: :millbrook, brakes: :cut_out },
    Wagon { number: 722, kind: :flat, tonnes: 54, stop: :millbrook, marks: [:shifting] },
    Wagon { number: 734, kind: :flat, tonnes: 50, stop: :millbrook },
    Wagon { number: 275, kind: :van, tonnes: 40, stop: :saltmarsh },
  ]
}

fn night_market() -> List<Wagon> {
  [
    Wagon { number: 625, kind: :chilled, tonnes: 46, stop: :saltmarsh, marks: [:food, :flame] },
    Wagon { number: 631, kind: :chilled, tonnes: 44, stop: :saltmarsh, marks: [:food, :flame] },
    Wagon { number: 508, kind: :tank, tonnes: 56, stop: :saltmarsh, marks: [:food] },
    Wagon { number: 141, kind: :livestock, tonnes: 34, stop: :high_tor, marks: [:animals] },
    Wagon { number: 147, kind: :livestock, tonnes: 32, stop: :high_tor, marks: [:animals, :flame] },
    Wagon { number: 207, kind: :van, tonnes: 38, stop: :millbrook, marks: [:food] },
    Wagon { number: 853, kind: :empty_tank, tonnes: 18, stop: :millbrook, marks: [:flammable] },
  ]
}
