// A production run of a mold, at an approved setting. Everyone at the plant may read all of this.
import ./setting { Setting }
import ./signature { Signature }
import ./trial { Outcome }

pub const most_parts = 9_999_999

pub type Count = Int where 0 <= it <= most_parts, "Enter a whole number from 0 to 9,999,999."

pub data Parts { outcome: Outcome, good: Count, scrapped: Count }

// How a run ended. It has no `parts` if none were made.
pub data Report { parts: Parts?, signature: Signature }

// The mold and the setting are those of the request that it was started from.
pub data Run {
  request_id: Int,
  mold_id: Int,
  setting: Setting,
  started: Signature,
  ended: Report? = none,
}

pub fn run_name(id: Int) -> Text { "Run {id}" }

pub fn Run.has_defect(self) -> Bool { @ended?.parts is some(parts) and parts.outcome is not :good }
