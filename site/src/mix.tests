import ./calls { Call }
import ./samples { full_tank }

test "each fish is heard at its own pitch, on its own side of the tank" {
  heard = tones(Tank().school)
  expect heard.map(tone => (tone.fish, tone.pitch))
    == [(0, 263_94), (1, 329_99), (2, 264_04), (3, 395_96)]
  expect heard.map(tone => tone.pan < 0.0) == [true, true, true, false]
  expect heard.all(tone => tone.loudness == 1666)
}

test "listening in one place turns the far fish down, but not off" {
  heard = tones(Tank().school, focus: :near(Point { x: 690.0, y: 340.0 }))
  expect heard.map(tone => tone.loudness) == [33, 33, 33, 1666]
}

test "singling Bo out turns him up and the others almost off, and moves no pitch or side" {
  (whole, heard) = (tones(Tank().school), tones(Tank().school, focus: :single(1)))
  expect heard.map(tone => tone.loudness) == [10, 3000, 10, 10]
  expect heard.map(tone => Tone { ..tone, loudness: 1666 }) == whole
}

test "on call 1, Hana is singled out on the right, and Edie just as strongly on the left" {
  var tank = Call.kitchen.tank()
  for _ in 0..10 * 60 { tank.tick() }
  (hana, edie) = (tones(tank.school, focus: :single(7)), tones(tank.school, focus: :single(4)))
  expect hana.map(tone => tone.loudness) == [10, 10, 10, 3000]
  expect edie.map(tone => tone.loudness) == [3000, 10, 10, 10]
  expect hana[3].pitch == 264_03 and hana[3].pan > 0.0 and edie[0].pan < 0.0
}

test "any of twenty fish is ten times as strong as the rest, through a day and a night" {
  var tank = full_tank()
  expect tank.school.size == 20
  for _ in 0..44 {
    for _ in 0..60 { tank.tick() }
    for at, fish in tank.school {
      heard = tones(tank.school, focus: :single(fish.id))
      expect heard[at].loudness == 3000 and heard.sum(tone => tone.loudness) - 3000 <= 300
    }
  }
}

test "a far fish that only nibbles doesn't jump in loudness" {
  var tank = Tank()
  for _ in 0..34 * 60 { tank.tick() }
  focus = Focus.near(Point { x: 0.0, y: 435.0 })
  for _ in 0..5 * 60 {
    before = tones(tank.school, focus)[2].loudness
    tank.tick()
    expect (tones(tank.school, focus)[2].loudness - before).abs() <= 1
  }
}

// How many times these levels turn back by more than 15%.
fn swings(levels: [Int]) -> Int {
  var count = 0, peak = levels[0], is_rising = true
  for level in levels {
    if (level > peak) == is_rising {
      peak = level
    } else if 100 * (level - peak).abs() > 15 * max(level, peak) {
      count += 1
      peak = level
      is_rising = not is_rising
    }
  }

  count
}

expect swings([100, 90, 100, 90]) == 0 and swings([100, 80, 70, 100, 100, 80]) == 3

// Loudness follows a fish's place, so one that shook would throb with no second tone near it.
test "no fish's own movement makes it throb, resting, eating or jammed, wherever it's heard from" {
  var tank = Tank()
  for _ in 0..each(10, 34) * 60 { tank.tick() }
  ten_seconds = List.filled_by(100, _ => {
    for _ in 0..6 { tank.tick() }
    copy tank.school
  })

  for x in 0..=1000 by 50 {
    for y in 0..=580 by 145 {
      heard = ten_seconds.map(school => tones(school, focus: :near(Point { x: F64(x), y: F64(y) })))
      for at in 0..4 { expect swings(heard.map(mix => mix[at].loudness)) <= 4 }
    }
  }
}
