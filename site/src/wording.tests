import ./rules/questions

test "every weight that a wagon can have is written so that it reads back the same" {
  for kilos in 10_000..=90_000 {
    expect questions.read_tonnes(figure(Weight.units(kilos)))?.units == kilos
  }
}
