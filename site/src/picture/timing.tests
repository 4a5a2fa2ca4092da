// These fail if a move is retimed in a way that can't be acted out.

test "a lift's moments come in order, and its last bell rings before it ends" {
  last_bell = thuds + 2.0 * bell_gap
  moments = [0.0, touches, grips, rises, is_up, is_over_skip, lets_go, thuds, lands, last_bell, 1.0]
  for at in 1..moments.size { expect moments[at - 1] < moments[at] }
}

test "every span runs forward, within its show" {
  for it in [
    descent, hoist, crossing, way_back, brightening, tightening, slipping_off, gathering, settling,
    fall, takings, reaching, tugging, slackening, giving_up, parting,
  ] {
    expect 0.0 <= it.start < it.end <= 1.0
  }
}

test "a strain is heard as the crane tugs, and a snip just before its chain parts" {
  expect tugging.start <= groans <= tugging.end
  expect cuts - 0.05 <= snaps <= cuts
}

test time_between {
  0.0, 0.2, 2600ms       => 520ms
  0.2, 0.85, 2600ms      => 1690ms
  0.0, 1.0 / 3.0, 1200ms => 400ms
}
