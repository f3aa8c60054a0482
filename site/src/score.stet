// How well a call was solved.
import json { Json }

pub data Score { is_by_ear: Bool, changes: Size }
pub Score is Json
