// The plant's molds.
import calls { Edit }
import unicode
import server/backend { Tx, User }
import ../share/outline
import ../share/setting { Setting }
import ../share/trial { Trial, good_settings }
import ./access
import ./run_log { RunSummary, is_what_runs }
import ./state { Label, Mold, MoldName, State }

pub data Details { name: MoldName, part: Label, resin: Label }

pub fn Details.of(mold: Mold) -> Details {
  Details { name: mold.name, part: mold.part, resin: mold.resin }
}

pub data MoldCard {
  key id: Int,
  details: Details,
  corners: List<Setting>,
  good_trials: Int,
  open_requests: Int,
  run: RunSummary?,
}

pub fn MoldCard.new(db: State, id: Int, mold: Mold) -> MoldCard {
  claim is_what_runs(result.run, db, id)

  good = good_settings(mold.trials)
  MoldCard {
    id,
    details: Details.of(mold),
    corners: outline.corners(good),
    good_trials: good.size,
    open_requests: db.requests.count_by(it => it.open, id),
    run: run_log.going(db, id, mold),
  }
}

export query list(_user: User, db: State) -> List<MoldCard> {
  db.molds.all().map(row => MoldCard(db, row.key(), row.value()))
}

pub data MoldPage {
  key id: Int,
  details: Details,
  trials: List<Trial>,
  run: RunSummary?,
  original_name: Text?,  // of the mold that its first trials were copied from
}

export query one(_user: User, db: State, id: Int) -> MoldPage {
  claim if succeeds { is_what_runs(result.run, db, id) }

  mold = db.mold(id)
  origin = mold.trials.first()?.origin
  MoldPage {
    id,
    details: Details.of(mold),
    trials: mold.trials,
    run: run_log.going(db, id, mold),
    original_name: if origin is some(source) { db.mold(source.mold_id).name } else { none },
  }
}

// Returns the new mold's id.
export mutation add(_user: User, edit db: State, edit tx: Tx, details: Details) -> Int {
  // A new mold has no trials, so it starts with no outline.
  claim if succeeds {
    (old db).molds.row(result) is none
      and db.molds.row(result)
        == Mold { name: details.name, part: details.part, resin: details.resin }
      and db.molds.differs_only_at(old db.molds, result)
  }

  access.permit(tx.role, :edit_molds)
  id = db.molds.size() + 1
  check_name(db, details.name, id)
  db.molds.insert(id, Mold { name: details.name, part: details.part, resin: details.resin })
  id
}

export mutation update(
  _user: User,
  edit db: State,
  edit tx: Tx,
  id: Int,
  change: Edit<Details>,
) -> Details {
  claim if succeeds {
    db.molds.row(id) is some(saved)
      and (saved.name, saved.part, saved.resin) == (result.name, result.part, result.resin)
  }

  // The rule in `State.rules` goes by an index, and this by the requests themselves.
  claim if succeeds and (old db).molds.row(id) is some(before) and before.resin != result.resin {
    before.resin.is_blank() or not has_history(old db, id)
  }

  // An edit keeps the mold's trials and approvals.
  claim db.molds.row(id)?.trials == (old db).molds.row(id)?.trials
  claim db.molds.differs_only_at(old db.molds, id) and identical(db.requests, old db.requests)

  access.permit(tx.role, :edit_molds)
  mold = db.mold(id)
  details = change.over(Details.of(mold))
  if details.resin != mold.resin and is_resin_fixed(db, id, mold) {
    fail calls.invalid(resin_is_fixed, field: "resin")
  }

  // A name that an earlier release saved mustn't hold up the rest of an edit.
  if details.name != mold.name { check_name(db, details.name, id) }
  db.molds.put(id, Mold { ..mold, name: details.name, part: details.part, resin: details.resin })
  details
}

const resin_is_fixed =
  "This mold has trials or requests, so its resin can't change. Add a new mold for another resin."

fn is_resin_fixed(db: State, id: Int, mold: Mold) -> Bool {
  has_requests = db.requests.count_by(it => it.mold, id) > 0
  not mold.resin.is_blank() and (has_requests or not mold.trials.is_empty())
}

// Whether the mold has any trial or request, even one that's withdrawn or closed.
spec fn has_history(db: State, id: Int) -> Bool {
  db.molds.row(id)?.trials.size != 0 or any request: Int { db.requests.row(request)?.mold_id == id }
}

// This is stricter than `MoldName` and the table's unique index, which have to accept the names
// that are saved.
pub fn check_name(db: State, name: Str, own_id: Int) {
  wanted = as_read(name)
  if unicode.trim_where(wanted, c => c == ' ' or unicode.category(c) is :control).is_empty() {
    fail calls.invalid("Enter a name that can be seen.", field: "name")
  }

  for row in db.molds.all() {
    if row.key() != own_id and as_read(row.value().name) == wanted {
      fail calls.invalid("Another mold has that name.", field: "name")
    }
  }
}

// A screen draws any run of spaces as one, some characters not at all, and several as a hyphen.
fn as_read(name: Str) -> Text {
  var drawn = ""
  for c in name.chars {
    match c {
      '\u{2800}' => drawn.push(' ')  // the blank Braille cell
      '\u{2010}'..='\u{2015}' | '\u{2212}' => drawn.push('-')
      else => if not unicode.is_default_ignorable(c) { drawn.push_char(c) }
    }
  }

  unicode.name_key(unicode.words(drawn).join(" "))
}
