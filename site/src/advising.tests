import ./rules/helpers { van }

test "a limit that only the spacers pass is given for the fewest that would open a gap" {
  opening = "The spacers on hand would open a gap but for the train's"
  (poison, charges) = (van(marks: [:toxic]), van(marks: [:explosive]))
  expect hidden_limit(List.filled(8, van(marks: [:food])), poison, 4)
    == "{opening} length. With 1 spacer it would break L1 after High Tor, at 155 m of 150."
  expect hidden_limit(List.filled(8, van(marks: [:food], tonnes: 40)), poison, 4)
    == "{opening} weight and length. With 1 spacer it would break W1 after Cinder Cross, at 370 t of 360, and L1 after High Tor, at 155 m of 150."

  flames = List.filled(4, van(marks: [:flame], tonnes: 75))
  expect hidden_limit(flames, charges, 4)
    == "{opening} weight. With 2 spacers it would break W1 after Cinder Cross, at 370 t of 360."
  expect hidden_limit(flames, charges, 1) is none
}

test "no limit is hidden if a gap that needs no spacer is closed by it" {
  expect hidden_limit(List.filled(4, van(tonnes: 85)), van(marks: [:toxic]), 4) is none
}
