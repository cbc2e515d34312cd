// These tests break each rule in `State.rules` on purpose. The mutations never do, so nothing else
// would notice if a rule were weakened or removed.

import ../share/setting { Setting }
import ../share/trial { signed, tried }

fn mold_with(trials: List<Trial>) -> Mold { Mold { name: "M-1", part: "", resin: "", trials } }

fn line() -> List<Trial> { [tried(Setting(200, 60)), tried(Setting(240, 60))] }

fn plant() -> State {
  var db = State {}
  db.molds.insert(1, mold_with(line()))
  db
}

// Returns the name of the rule that stops `user_id` from making this edit to `plant()`, or "".
fn broken_rule(user_id: Str, role: Role, make_edit: fn(edit State)) -> Text {
  before = plant()
  var after = copy before, tx = saved_state.fake_tx(user_id, Moment.epoch(), role.rank())
  make_edit(edit after)
  saved_state.run_rules(before, after, edit tx)
  tx.broken_rule.map(rule => "{rule.text()}") else ""
}

test "only an admin can set someone else's name" {
  expect broken_rule("ann", :technician, db => db.names.put("ann", "Ann")) == ""
  expect broken_rule("bo", :admin, db => db.names.put("ann", "Ann")) == ""
  expect broken_rule("bo", :engineer, db => db.names.put("ann", "Ann")).contains("only an admin")
}

test "only an engineer can change a mold" {
  (id, mold) = (each(1, 2), Mold { ..mold_with(line()), name: "M-2" })
  expect broken_rule("eva", :engineer, db => db.molds.put(id, mold)) == ""
  expect broken_rule("lee", :shift_lead, db => db.molds.put(id, mold)).contains("only an engineer")
}

fn rule_against_trials(trials: List<Trial>) -> Text {
  broken_rule("eva", :engineer, db => db.molds.put(1, mold_with(trials)))
}

test "a trial is signed, and is never edited or deleted" {
  (first, new) = (copy line()[0], tried(Setting(220, 90)))
  expect rule_against_trials(line() + [new]) == ""

  forged = Trial { ..new, recorded: signed("ed") }
  expect rule_against_trials(line() + [forged]).contains("a trial is signed")
  expect rule_against_trials([first, new]).contains("never edited")
  expect rule_against_trials([first]).contains("never edited")
  expect broken_rule("eva", :engineer, db => db.molds.remove(1)).contains("never edited")
}
