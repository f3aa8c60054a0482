// The calls' records, which all tabs share. They're saved apart from the tank, so they outlast it.
import storage
import ./calls { Call }
import ./records { Records }
import ./score { Score }

live slot = storage.slot("calls", Records())
pub live records = @slot.value
pub live is_unreadable = @slot.is_unreadable

// This starts from the newest save, where another tab may have put a better result.
pub fn enter(solved: Call, result: Score) { @slot.change(it => it.enter(solved, result)) }
