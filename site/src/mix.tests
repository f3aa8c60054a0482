import ./tank { Tank }

test "each fish is heard at its own pitch, on its own side of the tank" {
  heard = tones(Tank().school)
  expect heard.map(tone => (tone.fish, tone.pitch))
    == [(0, 263_94), (1, 329_99), (2, 264_04), (3, 395_96)]
  expect heard.map(tone => tone.pan < 0.0) == [true, true, true, false]
  expect heard.all(tone => tone.loudness == 1666)
}
