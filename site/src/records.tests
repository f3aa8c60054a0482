// The records of a keeper who has solved this many calls, none of them well.
pub fn after_solving(count: Int) -> Records {
  var records = Records()
  for call in Call.all[..count] { records.enter(call, Score { is_by_ear: false, changes: 9 }) }
  records
}

test "solving a call opens the next, and no other" {
  count = each(0..=8)
  expect Call.all.all(call => after_solving(count).is_open(call) == (call.number() <= count + 1))
}

test "a record is the best of all the results so far" (scores: List<(Bool, u8)>) {
  var records = Records()
  for (is_by_ear, changes) in scores { records.enter(:ferry, Score { is_by_ear, changes }) }
  best = scores.min_by(((is_by_ear, changes)) => (not is_by_ear, changes))
  expect records.best(:ferry) == best.map(((is_by_ear, changes)) => Score { is_by_ear, changes })
  expect json.decode<Records>(json.encode(records)) == records
}
