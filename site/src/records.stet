// The best result of each call, which also decides the calls that are open.
import json { Json }
import ./calls { Call }
import ./score { Score }

pub type Records { scores: Map<Call, Score> = Map() }
  // No record is ever lost, or replaced by a worse one.
  claim every method {
    every call, was in old @scores { @scores.get(call) is some(now) and is_as_good(now, was) }
  }

pub Records is Json

// By ear beats cleared, and then fewer changes win. This is kept apart from the code.
spec fn is_as_good(one: Score, other: Score) -> Bool {
  (one.is_by_ear and not other.is_by_ear)
    or (one.is_by_ear == other.is_by_ear and one.changes <= other.changes)
}

pub fn Records.new() -> Records {
  claim every call: Call { result.best(call) is none }

  Records {}
}

pub fn Records.best(self, call: Call) -> Score? { @scores.get(call) }

pub fn Records.is_open(self, call: Call) -> Bool {
  claim result
    == (call.number() == 1 or any solved: Call {
      solved.number() == call.number() - 1 and @best(solved) is not none
    })

  Int(call) == 0 or @scores.has(Call.all[Int(call) - 1])
}

pub fn Records.enter(edit self, call: Call, score: Score) {
  claim @best(call) is some(now) and is_as_good(now, score)
  claim @best(call) == score or @best(call) == (old self).best(call)
  claim every other: Call { other == call or @best(other) == (old self).best(other) }

  if @best(call) is some(best) and not score.beats(best) { return }
  @scores[call] = score
}
