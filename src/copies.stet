// Starting a new mold as a copy of another, and finding where a trial was copied to.
import calls
import server/backend { Tx, User }
import ../share/signature { Signature }
import ../share/trial { Origin, Trial }
import ./access
import ./molds { Details }
import ./roles { Role }
import ./state { Mold, State }

// Returns the new mold's id.
export mutation add(
  _user: User,
  edit db: State,
  edit tx: Tx,
  original_id: Int,
  details: Details,
) -> Int {
  claim if succeeds {
    tx.role >= Role.engineer.rank()
      and (old db).molds.row(original_id) is some(source)
      and (old db).molds.row(result) is none
      and db.molds.row(result) is some(made)
      and Details.of(made) == details
      and are_copies(made.trials, original_id, source.trials, (old db).sign(tx, ""))
  }

  // It changes nothing on the original, or on any other mold, and nothing on the copy is approved.
  claim if succeeds { db.molds.differs_only_at(old db.molds, result) }
  claim identical(db.requests, old db.requests) and identical(db.runs, old db.runs)
  claim if succeeds {
    every other: Int { db.requests.row(other)?.mold_id != result }
  }

  access.permit(tx.role, :edit_molds)
  original = db.mold(original_id)
  trials = copies_of(original_id, original.trials, db.sign(tx, ""))
  if not trials.is_empty() { check_resin(original, details.resin) }
  id = db.molds.size() + 1
  molds.check_name(db, details.name, id)
  if db.requests.count_by(it => it.mold, id) > 0 { panic("a request's mold has to exist") }
  db.molds.insert(id, Mold { name: details.name, part: details.part, resin: details.resin, trials })
  id
}

fn check_resin(original: Mold, wanted: Str) {
  if original.resin.is_blank() {
    fail calls.invalid(
      "Fill in {original.name}'s resin first, with Edit. Its trials only hold for the resin that they were made with."
    )
  }

  if wanted != original.resin {
    fail calls.invalid(
      "These trials are of {original.resin}, so a copy has to keep that resin. Add a new mold for another.",
      field: "resin",
    )
  }
}

// A copy names no run, since runs stay with the original.
fn copies_of(mold_id: Int, trials: [Trial], signature: Signature) -> List<Trial> {
  claim are_copies(result, mold_id, trials, signature)

  var copies = List<Trial>()
  for position, trial in trials {
    if trial.withdrawn is not none { continue }
    copies.push(Trial {
      setting: trial.setting,
      outcome: trial.outcome,
      recorded: Signature { ..signature, note: trial.recorded.note },
      origin: Origin { mold_id, position },
    })
  }

  copies
}

// Whether each of `trials` that stands has a copy, in the same order, and there's nothing else.
spec fn are_copies(copies: [Trial], mold_id: Int, trials: [Trial], signed: Signature) -> Bool {
  (every trial in copies { is_copy(trial, mold_id, trials, signed) })
    and (every i in 0..copies.size {
      every j in 0..i { source_of(copies[j]) < source_of(copies[i]) }
    })
    and every position in 0..trials.size {
      trials[position].withdrawn is not none or copies.any(it => source_of(it) == position)
    }
}

spec fn source_of(trial: Trial) -> Int { trial.origin?.position else -1 }

spec fn is_copy(trial: Trial, mold_id: Int, trials: [Trial], signed: Signature) -> Bool {
  origin = trial.origin else return false
  source = trials.get(origin.position) else return false
  origin.mold_id == mold_id
    and source.withdrawn is none
    and trial == Trial {
      ..source,
      recorded: Signature { ..signed, note: source.recorded.note },
      run: none,
      origin,
    }
}

pub data StandingCopy { key mold_id: Int, mold_name: Text, position: Size }

// The copies of a trial that haven't been withdrawn, even those that were made from another copy.
export query of_trial(user: User, db: State, mold_id: Int, position: Size) -> List<StandingCopy> {
  access.permit(user.role, :keep_trials)
  var sources = Set.of([Origin { mold_id, position }]), standing = List<StandingCopy>()

  // A copy has a higher id than its original, so one pass finds them all.
  for row in db.molds.all().after(mold_id) {
    mold = row.value()
    found = mold.trials.find_where(trial => trial.origin is some(origin) and sources.has(origin))
      else continue
    sources.add(Origin { mold_id: row.key(), position: found })
    if mold.trials[found].withdrawn is none {
      standing.push(StandingCopy { mold_id: row.key(), mold_name: mold.name, position: found })
    }
  }

  standing
}
