// Making up a day at the plant, a step at a time, for the server and the model to take.
import random
import ../share/request { Choice }
import ../share/run { Parts }
import ../share/setting { Setting }
import ../share/trial { Outcome }
import ./decisions { Situation }
import ./model { Act, Asked, Model, Person, closest }

// This favors what can succeed, and a grid so small that points often repeat, tie or fall in line.
// `screens` has what people have looked at, some of it long ago.
pub type Day { rng: random.Rng, screens: List<Situation> = [] }

pub fn Day.new(seed: u64) -> Day { Day { rng: random.new(seed) } }

fn Day.one_of<T: Copy>(edit self, items: [T]) -> T { copy items[@rng.below(items.size)] }

fn Day.point(edit self) -> Setting { Setting(200 + @rng.below(5), 60 + @rng.below(5)) }

pub fn Day.next(edit self, model: Model) -> (Person, Act) {
  (mold, anyone) = (@one_of([1, 1, 1, 2 + @rng.below(model.molds.size - 1)]), @one_of(Person.all))
  keeper = @one_of([Person.eva, :eva, :eva, :ada, :ada, anyone])
  if @rng.below(35) == 0 {
    (original, name) = (@one_of([1, 2, model.molds.size]), "M-{2 + @rng.below(6)}")
    resin = @one_of<Text>(["PP", "PP", "PP", "PP", "PC", ""])
    return (keeper, :copy_mold(original, name, resin))
  }

  if not model.requests.is_empty() and @rng.below(5) == 0 {
    act = @run_step(model, mold)
    return (if act is :record_run(_, _) | :decide(_, _, _) { keeper } else { anyone }, act)
  }

  approvals = model.requests.filter(it => it.standing is :approved(_))
  if not approvals.is_empty() and @rng.below(7) == 0 {
    if @rng.below(2) == 0 { return twin_step(model, approvals[approvals.size - 1]) }
    warned = approvals.last_where(it => not model.warnings(it).is_empty())
    return (keeper, @trial_step(model, warned else approvals[approvals.size - 1]))
  }

  reason: Text = if @rng.below(8) == 0 { " " } else { "Why not" }
  trials = model.trials.filter(trial => trial.mold == mold)
  standing = trials.filter(trial => trial.stands)
  roll = @rng.below(100)
  if roll < 35 {
    // The more trials stand, the likelier a withdrawal, so the outline keeps growing and shrinking.
    if @rng.below(14) >= standing.size {
      return (keeper, :record(mold, @point(), @rng.below(5) > 0))
    }

    position = if roll < 3 { @rng.below(trials.size + 1) } else { @one_of(standing).position }
    return (keeper, :withdraw(mold, position, reason))
  }

  if roll < 45 or model.requests.is_empty() { return (anyone, :ask(mold, @point())) }
  id = max(1, model.requests.size - @rng.below(12))
  earlier = model.requests[id - 1]
  if roll < 50 { return (earlier.owner, :ask(mold, earlier.setting)) }
  if roll < 53 { return (@one_of([earlier.owner, anyone]), :cancel(id)) }
  if roll < 59 { return (anyone, :ask(earlier.mold, earlier.setting)) }

  // A revocation matters most where the setting has been approved for someone else too.
  same = model.requests.filter(it => it.setting == earlier.setting and it != earlier)
  if roll < 85 and same.any(it => it.standing is :approved(_) | :flagged(_)) {
    is_due = earlier.standing is not :waiting and same.any(it => it.standing is :approved(_))
    return (keeper, :decide(model.situation(id), if is_due { :revoke } else { :approve }, reason))
  }

  // One request is declined while another for that setting is on someone's screen,
  twin = model.requests[..id - 1].find_last_where(it => same.has(it) and it.standing is :waiting)
  if roll < 85 and earlier.standing is :waiting and twin is some(i) {
    @screens.push(model.situation(i + 1))
    return (keeper, :decide(model.situation(id), :decline, reason))
  }

  // and they then decide it.
  if @screens.last()?.id is some(open_id)
      and (@screens.last()?.rejection_count != model.rejections(open_id).size
        or @screens.last()?.defect_count != model.defects(open_id).size) {
    return (keeper, :decide(@screens.pop() else panic("it has a last"), :approve, reason))
  }

  @screens.push(model.situation(id))
  age = if roll < 80 { 0 } else { @rng.below(min(@screens.size, 20)) }
  choice =
    @one_of([Choice.approve, :approve, :approve, :approve, :approve, :approve, :decline, :revoke])
  (@one_of([Person.lee, :eva, anyone]), :decide(@screens[@screens.size - 1 - age], choice, reason))
}

// With so many flags, a setting would seldom stand approved twice by chance.
fn twin_step(model: Model, approval: Asked) -> (Person, Act) {
  twin = model.requests.find_last_where(it => {
    (it.mold, it.setting) == (approval.mold, approval.setting)
      and it.standing is :waiting | :flagged(_)
  })

  i = twin else return (:tom, :ask(approval.mold, approval.setting))
  (:eva, :decide(model.situation(i + 1), :approve, "It's needed"))
}

// The good trial that's nearest to an approval outweighs the bad ones beyond it, until it's
// withdrawn.
fn Day.trial_step(edit self, model: Model, approval: Asked) -> Act {
  (mold, good) = (approval.mold, model.standing_trials(approval.mold))
  nearest = closest(good, approval.setting) else return :record(mold, @point(), true)
  if model.standing_trials(mold, is_good: false).size > model.warnings(approval).size {
    return :withdraw(mold, nearest.position, "Why not")
  }

  // One that's flagged and approved again has a warning already.
  :record(
    mold,
    if model.warnings(approval).is_empty() { approval.setting } else { @point() },
    false,
  )
}

fn Day.run_step(edit self, model: Model, mold: Int) -> Act {
  (roll, recent) = (@rng.below(10), max(1, model.runs.size - @rng.below(3)))
  if roll == 0 {
    return :record_run(recent, if @rng.below(3) == 0 { "Checked" } else { " " })
  }

  // A setting that was being run is likely to be approved again.
  if roll is 2 | 7
      and model.runs.get(recent - 1) is some(run)
      and model.stage(run.request) is :flagged {
    return :decide(model.situation(run.request), :approve, "It's needed")
  }

  going = model.runs_on(mold).first_where(id => model.runs[id - 1].is_going)
  if roll == 1 or (roll < 7 and going is not none) {
    // A request for that setting may be on someone's screen as the run ends.
    if going is some(id) {
      setting = model.approval_of(id).setting
      i = model.requests.find_last_where(it => it.setting == setting) else panic("it ran")
      @screens.push(model.situation(i + 1))
    }

    outcome = @one_of([Outcome.good, :good, :flash, :warping])
    parts = Parts { outcome, good: @rng.below(5), scrapped: @rng.below(5) }
    return :end(going else recent, if @rng.below(6) == 0 { none } else { parts })
  }

  ids = List.filled_by(model.requests.size, i => i + 1)
  approved = ids.filter(id => model.requests[id - 1].standing is :approved(_))
  :start(@one_of(if roll == 9 or approved.is_empty() { ids } else { approved }))
}
