// How well a call was solved.
import json { Json }

pub data Score { is_by_ear: Bool, changes: Size }
pub Score is Json

pub fn Score.beats(self, other: Score) -> Bool {
  if @is_by_ear == other.is_by_ear { @changes < other.changes } else { @is_by_ear }
}

pub fn Score.label(self) -> Text {
  "{if @is_by_ear { "By ear" } else { "Cleared" }} in {@changes.with_noun("change", "changes")}"
}
