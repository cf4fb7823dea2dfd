import ./helpers { marked, van }

fn summary(wagons: [Wagon]) -> List<Text> {
  breaches(wagons).map(breach => "{breach.fault.rule.code} {breach.leg.title}")
}

test "two loads become neighbors when the wagon between them comes off" {
  wagons = [van(), marked(:toxic), van(stop: :cinder_cross), marked(:food)]
  expect summary(wagons) == ["S4 High Tor", "S4 Saltmarsh"]
  expect breaches(wagons)[0].fault.culprits == [1, 2]
}

test "a dangerous load moves up to the engine when the wagon ahead comes off" {
  wagons = [van(stop: :millbrook), marked(:flammable, stop: :cinder_cross)]
  expect summary(wagons) == ["S1 Cinder Cross"]
}

test "an unbraked wagon becomes the last when the tail comes off" {
  dead = van(tonnes: 20, brakes: :cut_out, stop: :high_tor)
  expect summary([van(tonnes: 90), dead, van(stop: :cinder_cross)]) == ["B2 High Tor"]
}

test "a wagon counts on the leg to its own stop, and on none after it" {
  full = List.filled(4, van(tonnes: 90))
  expect summary(full + [van(stop: :cinder_cross)]).is_empty()
  expect summary(full + [van(stop: :high_tor)]) == ["W1 High Tor"]
}

test "every wagon is set down once" (wagons: List<Wagon>) {
  expect Stop.all.sum(stop => set_down(wagons, stop).size) == wagons.size
}
