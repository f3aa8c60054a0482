import ./keeper { played }

fn from(sender: Int, is_strong: Bool) -> Signal { Signal { sender, pitch: 500_00, is_strong } }

test "strong and faint signals are told apart, and a crowd is counted" {
  expect hearing([from(3, false)]) == "Hears Dov faintly."
  expect hearing([from(0, true), from(3, false)]) == "Hears Ada strongly, and Dov faintly."
  expect hearing(List.filled_by(4, id => from(id, true))) == "Hears 4 fish."
}

test "a fish between notes is sliding only while it hears someone" {
  var tank = Tank()
  while tank.school[0].voice.pitch < 290_00 { tank.tick() }
  expect doing(tank.school[0], [from(3, false)]) == "Sliding to E."
  expect doing(tank.school[0], []) == "Out of tune, until it hears another fish."
}

test "every fish that needs company is named, however many there are" {
  expect loneliness(["Ada", "Bo", "Cleo", "Dov"])
    == "Ada, Bo, Cleo and Dov are alone and out of tune, and each needs company."
}

test "a night's report names the hungry and the hatched" {
  report = Night { number: 7, fed_count: 3, hungry: [0, 2], hatched: [5, 6] }
  expect night(report) == "Night 7: Ada and Cleo went hungry. Finn and Gus hatched."
}

test "a solution is set against par" {
  expect solution(Score { is_by_ear: true, changes: 1 }, par: 1)
    == "Solved by ear in 1 change, at par."
  expect solution(Score { is_by_ear: true, changes: 2 }, par: 3)
    == "Solved by ear in 2 changes, 1 under par."
  expect solution(Score { is_by_ear: false, changes: 6 }, par: 4)
    == "Solved with the water cleared in 6 changes, 2 over par."
}

test "each goal's praise says what was earned" {
  set_time_limit(120s)
  expect success(played(2, until: :choir)) == "Goal met. You have a new shelter to hang."
  expect success(played(2, until: :crowd))
    == "Goal met. You have a new shelter and a new feeder to hang."
  expect success(played(2, until: :encore)).starts_with("The whole chord!")
}
