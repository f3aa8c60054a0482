test "each fish is heard at its own pitch, on its own side of the tank" {
  heard = tones(Tank().school)
  expect heard.map(tone => (tone.fish, tone.pitch))
    == [(0, 263_94), (1, 329_99), (2, 264_04), (3, 395_96)]
  expect heard.map(tone => tone.pan < 0.0) == [true, true, true, false]
  expect heard.all(tone => tone.loudness == 1666)
}

test "listening in one place turns the far fish down, but not off" {
  heard = tones(Tank().school, ear: Point { x: 690.0, y: 340.0 })
  expect heard.map(tone => tone.loudness) == [33, 33, 33, 1666]
}

test "a far fish that only nibbles doesn't jump in loudness" {
  var tank = Tank()
  for _ in 0..34 * 60 { tank.tick() }
  ear = Point { x: 0.0, y: 435.0 }
  for _ in 0..5 * 60 {
    before = tones(tank.school, ear)[2].loudness
    tank.tick()
    expect (tones(tank.school, ear)[2].loudness - before).abs() <= 1
  }
}
