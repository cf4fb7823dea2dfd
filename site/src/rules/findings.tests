import ./advice
import ./helpers { marked, van }
import ./placement

test "each rule is found once, on its earliest leg, with every wagon that breaks it there" {
  wagons = [van(stop: :millbrook), marked(:toxic), marked(:food), marked(:toxic), marked(:animals)]
  expect of(wagons) == [
    Finding { rule: :poison, leg: :millbrook, culprits: [[1, 2], [3, 2], [3, 4]] },
    Finding { rule: :engine, leg: :cinder_cross, culprits: [[0]] },
  ]
  expect of([]).is_empty()
}

test "the findings begin with the culprits that the inspection stops at" (wagons: List<Wagon>) {
  firsts = advice.first_of_each_rule(trip.breaches(wagons))
  expect of(wagons).map(finding => (finding.rule, finding.leg, finding.culprits[0]))
    == firsts.map(breach => (breach.fault.rule, breach.leg, breach.fault.culprits))
}

test "a wagon is only a cure if the train is fit without its spacers too" {
  (heavy, light) = (van(tonnes: 90), Wagon { ..van(tonnes: 20), number: 7 })
  others = List.filled_by(4, at => Wagon { ..heavy, number: at + 1 })

  // That's 40 t too much, of which 20 t is the spacer's.
  wagons = others + [light, placement.spacer_for(light)]
  expect cures(wagons) == others + [light]

  // Here the spacer is all that keeps the poison from the engine.
  poison = Wagon { ..marked(:toxic), number: 8 }
  dead = Wagon { ..van(tonnes: 90, brakes: :cut_out), number: 7 }
  expect cures([placement.spacer_for(dead), poison, dead]).is_empty()
}
