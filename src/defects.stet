// The runs of a request's setting, on its mold, that ended with a defect.
import ../share/request { Request }
import ../share/run { Parts }
import ../share/signature { Signature }
import ./state { State, setting_key }

pub data Defect { run_id: Int, parts: Parts, reported: Signature }

// Whether run `id` is one of them.
pub spec fn is_defect_of(db: State, id: Int, request: Request) -> Bool {
  db.runs.row(id) is some(run)
    and (run.mold_id, run.setting) == (request.mold_id, request.setting)
    and run.ended?.parts is some(parts)
    and parts.outcome is not :good
}

// A report is never edited, so this only grows. A screen that has it right has shown the latest.
pub fn count(db: State, request: Request) -> Int {
  spec counted = db.runs.rows_with(it => it.defective, setting_key(request))
  claim result == min(counted.size(), 1 << 50)
  claim every id: Int { counted.has(id) == is_defect_of(db, id, request) }
  claim (result == 0) == not any id: Int { is_defect_of(db, id, request) }

  db.runs.count_by(it => it.defective, setting_key(request))
}

// A mold's runs don't overlap, so the one with the highest id ended last.
pub fn latest(db: State, request: Request) -> Defect? {
  rows = db.runs.all_with_key(it => it.defective, setting_key(request))
  run_id = try rows.reversed().limit(1).keys().first()
  report = db.runs.get(run_id)?.ended else panic("it has ended")
  Defect { run_id, parts: report.parts else panic("it made parts"), reported: report.signature }
}
