// All that the neighbors keep and pass around: their entries, and what those are measured against.
import json { Json }
import ./clock { Hours }
import ./diary { Diary }
import ./promise { Promise }

// `name` is empty until someone gives one.
pub data Street { name: Text, quiet_hours: Hours, promise: Promise?, diary: Diary }
pub Street is Json

pub fn Street.blank() -> Street {
  Street { name: "", quiet_hours: clock.usual_quiet_hours, promise: none, diary: Diary() }
}

pub fn Street.is_blank(self) -> Bool {
  @name.is_empty() and @promise is none and @diary.entries.size == 0
}
