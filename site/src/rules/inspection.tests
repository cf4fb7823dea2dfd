import ./helpers { marked, van }
import ./wagon { Kind }

fn broken(wagons: [Wagon], leg: Stop = :millbrook) -> List<Text> {
  Rule.all.filter(rule => check(wagons, leg, rule) is not none).map(rule => "{rule.code}")
}

test "an engine by itself breaks no rule" {
  for leg in Stop.all { expect broken([], leg: leg).is_empty() }
}

test "the length counts the engine, and may be just at the limit" {
  hoppers = List.filled(11, Wagon { ..van(), kind: :hopper })
  expect metres(hoppers) == 150
  expect broken(hoppers, leg: :saltmarsh).is_empty()
  expect broken(hoppers[1..] + [van()], leg: :saltmarsh) == ["L1"]
}

test "the weight may be just at the limit" {
  full = List.filled(3, van(tonnes: 90))
  expect broken(full + [van(tonnes: 45), van(tonnes: 45)], leg: :high_tor).is_empty()
  expect broken(full + [van(tonnes: 45), van(tonnes: 46)], leg: :high_tor) == ["W1"]
}

test "a wagon under 20 t may have 250 t behind it" {
  heavy = [van(tonnes: 90), van(tonnes: 90)]
  expect broken([van(tonnes: 19), van(tonnes: 70)] + heavy).is_empty()
  expect broken([van(tonnes: 19), van(tonnes: 71)] + heavy) == ["W2"]
  expect broken([van(tonnes: 20), van(tonnes: 71)] + heavy).is_empty()
}

test "weak brakes hold half of a wagon's weight, rounded down" {
  expect broken([van(tonnes: 40, brakes: :weak), van(tonnes: 60)], leg: :saltmarsh).is_empty()
  expect broken([van(tonnes: 41, brakes: :weak), van(tonnes: 63)], leg: :saltmarsh) == ["B1"]
}

test "a wagon with no brakes can't be last, or beside another" {
  (dead, heavy) = (van(tonnes: 20, brakes: :cut_out), van(tonnes: 90))
  expect broken([heavy, dead]) == ["B2"]
  expect broken([dead, dead, heavy]) == ["B3"]
  expect broken([dead, heavy, dead, van(brakes: :weak)]).is_empty()
}

test "dangerous loads keep back from the engine" {
  expect broken([marked(:flammable)]) == ["S1"]
  expect broken([marked(:toxic)]) == ["S1"]
  expect broken([van(), marked(:toxic)]).is_empty()
  expect broken([van(), marked(:explosive)]) == ["S1"]
  expect broken([van(), van(), marked(:explosive)]).is_empty()
}

test "a separation holds whichever wagon is in front" {
  for (a, b, code) in [
    (marked(:flammable), marked(:flame), "S3"),
    (marked(:toxic), marked(:food), "S4"),
    (marked(:shifting), marked(:animals), "S5"),
  ] {
    expect broken([van(), a, b]) == [code]
    expect broken([van(), b, a]) == [code]
    expect broken([van(), a, van(), b]).is_empty()
  }
}

test "explosives need two wagons between, and the fault names the hazard first" {
  wagons = [marked(:flame), van(), marked(:explosive)]
  expect check(wagons, :millbrook, :explosives) == Fault { rule: :explosives, culprits: [2, 0] }
  expect broken([marked(:flame), van(), van(), marked(:explosive)]).is_empty()
}

test "a wagon isn't its own neighbor" {
  expect broken([van(), van(marks: [:toxic, :food])]).is_empty()
}

// The claims read these two tables just as the code does, so no proof would notice a slip in one.
test "each leg has the limits that were agreed" {
  expect Stop.all.map(leg => (leg, leg.max_metres, leg.max_tonnes, leg.min_braked_percent)) == [
    (:millbrook, 240, 720, 60),
    (:cinder_cross, 175, 620, 65),
    (:high_tor, 175, 360, 65),
    (:saltmarsh, 150, 360, 80),
  ]
}

test "each kind of wagon adds its own length to the engine's 18 m" {
  expect Kind.all.map(kind => (kind, metres([Wagon { ..van(), kind }]) - 18)) == [
    (:van, 14), (:chilled, 16), (:livestock, 14), (:tank, 14), (:hopper, 12), (:flat, 19),
    (:empty_van, 14), (:empty_tank, 14), (:spacer, 11),
  ]
}
