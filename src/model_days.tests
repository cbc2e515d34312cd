// Making up a day at the plant, a step at a time, for the server and the model to take.
import random
import ../share/request { Choice }
import ../share/run { Parts }
import ../share/setting { Setting }
import ../share/trial { Outcome }
import ./decisions { Situation }
import ./model { Act, Asked, Model, Person, closest }

// This favors what can succeed, and a grid so small that points often repeat, tie or fall in line.
// `screens` has what people have looked at, some of it long ago.
pub type Day { rng: random.Rng, screens: List<Situation> = [] }

pub fn Day.new(seed: u64) -> Day { Day { rng: random.new(seed) } }

fn Day.one_of<T: Copy>(edit self, items: [T]) -> T { copy items[@rng.below(items.size)] }

fn Day.point(edit self) -> Setting { Setting(200 + @rng.below(5), 60 + @rng.below(5)) }

fn Day.once_in(edit self, times: Int) -> Bool { @rng.below(times) == 0 }

// Where a step is taken, and who may take it. The `keeper` is nearly always an engineer.
data Turn { mold: Int, anyone: Person, keeper: Person }

pub fn Day.next(edit self, model: Model) -> (Person, Act) {
  (mold, anyone) = (@one_of([1, 1, 1, 2 + @rng.below(model.molds.size - 1)]), @one_of(Person.all))
  keeper = @one_of([Person.eva, :eva, :eva, :ada, :ada, anyone])
  if @once_in(35) { return (keeper, @copy_step(model)) }
  if not model.requests.is_empty() and @once_in(5) {
    act = @run_step(model, mold)
    return (if act is :record_run(_, _) | :decide(_, _, _) { keeper } else { anyone }, act)
  }

  approvals = model.requests.filter(it => it.standing is :approved(_))
  if approvals.last() is some(newest) and @once_in(7) {
    if @once_in(2) { return twin_step(model, newest) }
    warned = approvals.last_where(it => not model.warnings(it).is_empty())
    return (keeper, @exposing_step(model, warned else newest))
  }

  @everyday_step(model, Turn { mold, anyone, keeper })
}

// ## Everyday steps

// What's done, and how many times in a hundred.
table Move                    | weight: Int {
  record_or_withdraw_any      | 3
  record_or_withdraw_standing | 32
  ask                         | 10
  ask_again                   | 5
  cancel                      | 3
  ask_like_another            | 6
  decide_twin_or_new_screen   | 21
  decide_twin_or_old_screen   | 5
  decide_old_screen           | 15
}

const moves: List<Move> = Move.all.flat_map(move => List.filled(move.weight, move))

fn Day.everyday_step(edit self, model: Model, turn: Turn) -> (Person, Act) {
  reason: Text = if @once_in(8) { " " } else { "Why not" }
  move = @one_of(moves)
  if move is :record_or_withdraw_any | :record_or_withdraw_standing {
    return (turn.keeper, @trial_step(model, turn.mold, move, reason))
  }

  if move is :ask or model.requests.is_empty() { return (turn.anyone, :ask(turn.mold, @point())) }
  id = max(1, model.requests.size - @rng.below(12))
  recent = model.requests[id - 1]
  match move {
    :ask_again => (recent.owner, :ask(turn.mold, recent.setting))
    :cancel => (@one_of([recent.owner, turn.anyone]), :cancel(id))
    :ask_like_another => (turn.anyone, :ask(recent.mold, recent.setting))
    else => @decision_step(model, turn, id, move, reason)
  }
}

fn Day.trial_step(edit self, model: Model, mold: Int, move: Move, reason: Text) -> Act {
  trials = model.trials.filter(trial => trial.mold == mold)
  standing = trials.filter(trial => trial.stands)

  // The more trials stand, the likelier a withdrawal, so the outline keeps growing and shrinking.
  if @rng.below(14) >= standing.size { return :record(mold, @point(), not @once_in(5)) }
  if move is :record_or_withdraw_any { return :withdraw(mold, @rng.below(trials.size + 1), reason) }
  :withdraw(mold, @one_of(standing).position, reason)
}

fn Day.decision_step(
  edit self,
  model: Model,
  turn: Turn,
  id: Int,
  move: Move,
  reason: Text,
) -> (Person, Act) {
  if move is not :decide_old_screen and @choice_beside_twin(model, id) is some(choice) {
    return (turn.keeper, :decide(model.situation(id), choice, reason))
  }

  // Someone decides from a screen that has missed a rejection or a defect.
  if @screens.last() is some(shown)
      and (shown.rejection_count != model.rejections(shown.id).size
        or shown.defect_count != model.defects(shown.id).size) {
    return (turn.keeper, :decide(@screens.pop() else panic("it has a last"), :approve, reason))
  }

  @screens.push(model.situation(id))
  age = if move is :decide_twin_or_new_screen { 0 } else { @rng.below(min(@screens.size, 20)) }
  choice =
    @one_of([Choice.approve, :approve, :approve, :approve, :approve, :approve, :decline, :revoke])
  decider = @one_of([Person.lee, :eva, turn.anyone])
  (decider, :decide(@screens[@screens.size - 1 - age], choice, reason))
}

// A twin is another request for the same setting. Returns none if there's none that matters.
fn Day.choice_beside_twin(edit self, model: Model, id: Int) -> Choice? {
  request = model.requests[id - 1]
  twins = model.requests.filter(it => it.setting == request.setting and it != request)

  // A revocation matters most where the setting has been approved for someone else too.
  if twins.any(it => it.standing is :approved(_) | :flagged(_)) {
    is_due = request.standing is not :waiting and twins.any(it => it.standing is :approved(_))
    return if is_due { :revoke } else { :approve }
  }

  // One request is declined while its twin is on someone's screen.
  if request.standing is not :waiting { return none }
  i = try model.requests[..id - 1].find_last_where(it => twins.has(it) and it.standing is :waiting)
  @screens.push(model.situation(i + 1))
  :decline
}

// ## Steps that would be too rare by chance

fn Day.copy_step(edit self, model: Model) -> Act {
  (original, name) = (@one_of([1, 2, model.molds.size]), "M-{2 + @rng.below(6)}")
  :copy_mold(original, name, @one_of<Text>(["PP", "PP", "PP", "PP", "PC", ""]))
}

// With so many flags, a setting would seldom stand approved twice by chance.
fn twin_step(model: Model, approval: Asked) -> (Person, Act) {
  twin = model.requests.find_last_where(it => {
    (it.mold, it.setting) == (approval.mold, approval.setting)
      and it.standing is :waiting | :flagged(_)
  })

  i = twin else return (:tom, :ask(approval.mold, approval.setting))
  (:eva, :decide(model.situation(i + 1), :approve, "It's needed"))
}

// The good trial that's nearest to an approval outweighs the bad ones beyond it, until it's
// withdrawn.
fn Day.exposing_step(edit self, model: Model, approval: Asked) -> Act {
  (mold, good) = (approval.mold, model.standing_trials(approval.mold))
  nearest = closest(good, approval.setting) else return :record(mold, @point(), true)
  if model.standing_trials(mold, is_good: false).size > model.warnings(approval).size {
    return :withdraw(mold, nearest.position, "Why not")
  }

  // One that's flagged and approved again has a warning already.
  :record(
    mold,
    if model.warnings(approval).is_empty() { approval.setting } else { @point() },
    false,
  )
}

// ## Runs

// What's done, and how many times in ten. One that has nothing to approve or end starts a run.
table RunMove              | weight: Int {
  record                   | 1
  end_even_if_ended        | 1
  approve_or_end           | 1
  end                      | 4
  approve                  | 1
  start                    | 1
  start_even_if_unapproved | 1
}

const run_moves: List<RunMove> = RunMove.all.flat_map(move => List.filled(move.weight, move))

fn Day.run_step(edit self, model: Model, mold: Int) -> Act {
  (move, recent) = (@one_of(run_moves), max(1, model.runs.size - @rng.below(3)))
  if move is :record {
    return :record_run(recent, if @once_in(3) { "Checked" } else { " " })
  }

  // A setting that was being run is likely to be approved again.
  if move is :approve_or_end | :approve
      and model.runs.get(recent - 1) is some(run)
      and model.stage(run.request) is :flagged {
    return :decide(model.situation(run.request), :approve, "It's needed")
  }

  going = model.runs_on(mold).first_where(id => model.runs[id - 1].is_going)
  if move is :end_even_if_ended or (move is :approve_or_end | :end and going is not none) {
    // A request for that setting may be on someone's screen as the run ends.
    if going is some(id) {
      setting = model.approval_of(id).setting
      i = model.requests.find_last_where(it => it.setting == setting) else panic("it ran")
      @screens.push(model.situation(i + 1))
    }

    outcome = @one_of([Outcome.good, :good, :flash, :warping])
    parts = Parts { outcome, good: @rng.below(5), scrapped: @rng.below(5) }
    return :end(going else recent, if @once_in(6) { none } else { parts })
  }

  ids = List.filled_by(model.requests.size, i => i + 1)
  approved = ids.filter(id => model.requests[id - 1].standing is :approved(_))
  :start(
    @one_of(if move is :start_even_if_unapproved or approved.is_empty() { ids } else { approved })
  )
}
