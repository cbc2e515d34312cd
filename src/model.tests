// A slow, plain plant, written from NOTES.md for other tests to compare the server with. It borrows
// the server's types, but mustn't call any of its code.
import random
import ../share/request { Cause, Choice, Stage }
import ../share/run { Parts }
import ../share/setting { Setting }
import ../share/trial { Outcome, Placement }
import ./decisions { Situation }
import ./roles { Role }

pub table Person | role: Role {
  tom            | :technician
  lee            | :shift_lead
  eva            | :engineer
  ada            | :admin
}

pub type Act =
  | copy_mold(mold: Int, name: Text, resin: Text)
  | record(mold: Int, setting: Setting, is_good: Bool)
  | withdraw(mold: Int, position: Size, reason: Text)
  | ask(mold: Int, setting: Setting)
  | cancel(id: Int)
  | decide(shown: Situation, choice: Choice, reason: Text)
  | start(request: Int)
  | end(run: Int, parts: Parts?)
  | record_run(run: Int, note: Text)

pub data Tool { name: Text, resin: Text }

// `source` is the mold and the position of the trial that it was copied from.
pub data Attempt {
  mold: Int,
  position: Size,
  setting: Setting,
  is_good: Bool,
  stands: Bool = true,
  source: (Int, Size)? = none,
}

// An approval keeps the very trials that it rests on, by their positions.
pub type Support = around(List<Size>) | near(Size, beside: List<Size>) | nothing

pub type Standing = waiting | approved(Support) | flagged(Cause) | declined | revoked | canceled

pub data Asked {
  owner: Person,
  mold: Int,
  setting: Setting,
  standing: Standing = :waiting,
  steps: Int = 0,
}

pub data Ran { request: Int, is_going: Bool = true, parts: Parts? = none, trial: Size? = none }

pub data Model {
  molds: List<Tool> = [Tool { name: "M-1", resin: "PP" }, Tool { name: "M-2", resin: "" }],
  trials: List<Attempt> = [],
  requests: List<Asked> = [],
  runs: List<Ran> = [],
}

// ## Geometry

fn area(a: Setting, b: Setting, c: Setting) -> Int {
  a.temperature * (b.pressure - c.pressure)
    + b.temperature * (c.pressure - a.pressure)
    + c.temperature * (a.pressure - b.pressure)
}

fn is_between(value: Int, a: Int, b: Int, c: Int) -> Bool {
  min(a, min(b, c)) <= value <= max(a, max(b, c))
}

// A point is in a convex hull if it's in a triangle of three of its points, which may coincide.
fn surrounds(trials: [Attempt], point: Setting) -> Bool {
  for i, first in trials {
    for j, second in trials[..i + 1] {
      for third in trials[..j + 1] {
        (a, b, c) = (first.setting, second.setting, third.setting)
        if is_between(point.temperature, a.temperature, b.temperature, c.temperature)
            and is_between(point.pressure, a.pressure, b.pressure, c.pressure)
            and area(point, a, b).abs() + area(point, b, c).abs() + area(point, c, a).abs()
              == area(a, b, c).abs() {
          return true
        }
      }
    }
  }

  false
}

fn distance(trial: Attempt, point: Setting) -> Int {
  (trial.setting.temperature - point.temperature).pow(2)
    + (trial.setting.pressure - point.pressure).pow(2)
}

fn closest(trials: [Attempt], point: Setting) -> Attempt? {
  trials.min_by(trial => (distance(trial, point), trial.position))
}

// ## What people see

fn Model.standing_trials(self, mold: Int, is_good: Bool = true) -> List<Attempt> {
  @trials.filter(trial => trial.mold == mold and trial.stands and trial.is_good == is_good)
}

// The mold and the position of each standing copy of a trial, however it was handed down.
pub fn Model.copies(self, mold: Int, position: Size) -> List<(Int, Size)> {
  @trials
    .filter(trial => trial.stands and @descends_from(trial, (mold, position)))
    .map(trial => (trial.mold, trial.position))
}

fn Model.descends_from(self, trial: Attempt, ancestor: (Int, Size)) -> Bool {
  source = trial.source else return false
  parent = @trials.first_where(it => (it.mold, it.position) == source) else panic("none is deleted")
  source == ancestor or @descends_from(parent, ancestor)
}

// The other requests for that setting that were declined or revoked, the highest id first.
pub fn Model.rejections(self, id: Int) -> List<Int> {
  request = @requests[id - 1]
  var found = List<Int>()
  for i, other in reverse @requests {
    is_twin = i + 1 != id and other.mold == request.mold and other.setting == request.setting
    if is_twin and other.standing is :declined | :revoked { found.push(i + 1) }
  }

  found
}

// The ids of a mold's runs, newest first.
pub fn Model.runs_on(self, mold: Int) -> List<Int> {
  ids = List.filled_by(@runs.size, i => @runs.size - i)
  ids.filter(id => @approval_of(id).mold == mold)
}

fn Model.approval_of(self, run: Int) -> Asked { copy @requests[@runs[run - 1].request - 1] }

// Those of one request's setting.
pub fn Model.runs_like(self, id: Int) -> List<Int> {
  request = @requests[id - 1]
  @runs_on(request.mold).filter(run => @approval_of(run).setting == request.setting)
}

pub fn Model.defects(self, id: Int) -> List<Int> {
  @runs_like(id).filter(run => @runs[run - 1].parts is some(parts) and parts.outcome is not :good)
}

pub type Signal = running | stop | over

pub fn Model.signal(self, id: Int) -> Signal {
  if not @runs[id - 1].is_going { return :over }
  if @approval_of(id).standing is :flagged(_) | :revoked { :stop } else { :running }
}

// The standing bad trials that are at least as near to a request as every good one.
fn Model.warnings(self, request: Asked) -> List<Attempt> {
  (point, good) = (request.setting, @standing_trials(request.mold))
  @standing_trials(request.mold, is_good: false)
    .filter(bad => good.all(other => distance(bad, point) <= distance(other, point)))
}

pub fn Model.situation(self, id: Int) -> Situation {
  request = @requests[id - 1]
  (point, good) = (request.setting, @standing_trials(request.mold))
  placement: Placement = match closest(good, point) {
    none => :untried
    some(nearest) => if surrounds(good, point) { :inside } else { :outside(nearest.position) }
  }

  Situation {
    id,
    step_count: request.steps,
    placement,
    bad_neighbor: closest(@warnings(request), point)?.position,
    rejection_count: @rejections(id).size,
    defect_count: @defects(id).size,
  }
}

pub fn Model.stage(self, id: Int) -> Stage {
  match @requests[id - 1].standing {
    :waiting => if @situation(id).placement is :inside { :for_shift_lead } else { :for_engineer }
    :approved(_) => :approved
    :flagged(_) => :flagged
    :declined => :declined
    :revoked => :revoked
    :canceled => :canceled
  }
}

// What someone who looked at a request now could decide.
pub fn Model.choices(self, person: Person, id: Int) -> List<Choice> {
  request = @requests[id - 1]
  if person == request.owner or person is :tom { return [] }
  if person is :lee and @situation(id).placement is not :inside { return [] }
  match request.standing {
    :waiting => [:approve, :decline]
    :approved(_) => [:revoke]
    :flagged(_) => [:approve, :revoke]
    else => []
  }
}

// ## What people do

// Returns whether it's accepted. If it isn't, nothing changes.
pub fn Model.accepts(edit self, person: Person, act: Act) -> Bool {
  is_engineer = person is :eva | :ada
  match act {
    :copy_mold(mold, name, resin) => {
      if not is_engineer or @molds.any(it => it.name == name) { return false }
      kept = @trials.filter(trial => trial.mold == mold and trial.stands)
      is_same_named_resin = not resin.is_blank() and resin == @molds[mold - 1].resin
      if not kept.is_empty() and not is_same_named_resin { return false }
      @molds.push(Tool { name, resin })
      for position, trial in kept {
        @trials.push(Attempt {
          ..trial,
          mold: @molds.size,
          position,
          source: (mold, trial.position),
        })
      }
    }
    :record(mold, setting, is_good) => {
      if not is_engineer { return false }
      position = @trials.count(trial => trial.mold == mold)
      @trials.push(Attempt { mold, position, setting, is_good })

      // The order of work on two molds leaves no trace.
      @trials.sort_by(trial => trial.mold)
      if not is_good { @flag_around(Attempt { mold, position, setting, is_good }) }
    }
    :withdraw(mold, position, reason) => {
      if not is_engineer or reason.is_blank() { return false }
      found = @trials.find_where(it => it.mold == mold and it.position == position and it.stands)
      before = copy self
      @trials[found else return false].stands = false
      @flag_dependents(mold, position)
      @flag_newly_warned(before, position)
    }
    :ask(mold, setting) => {
      own = @requests.filter(it => it.owner == person and it.mold == mold and it.setting == setting)
      if own.any(it => it.standing is :waiting | :flagged(_)) { return false }
      if @requests.count(it => it.owner == person and it.standing is :waiting) >= 200 {
        return false
      }

      @requests.push(Asked { owner: person, mold, setting })
    }
    :cancel(id) => {
      request = @requests[id - 1]
      if request.owner != person or request.standing is not :waiting { return false }
      @requests[id - 1].move_to(:canceled)
    }
    :decide(shown, choice, reason) => {
      if shown != @situation(shown.id) or not @choices(person, shown.id).has(choice) {
        return false
      }

      is_doubtful = shown.placement is not :inside
        or shown.bad_neighbor is not none
        or not @rejections(shown.id).is_empty()
        or not @defects(shown.id).is_empty()
      if reason.is_blank() and (choice is not :approve or is_doubtful) { return false }

      standing = @decided(shown, choice)
      @requests[shown.id - 1].move_to(standing)
      if choice is :revoke { @flag_setting(shown.id, :revocation(shown.id)) }
    }
    :start(id) => {
      is_busy = @runs_on(@requests[id - 1].mold).any(run => @runs[run - 1].is_going)
      if is_busy or @stage(id) is not :approved { return false }
      @runs.push(Ran { request: id })
    }
    :end(id, parts) => {
      if id > @runs.size or not @runs[id - 1].is_going { return false }
      request = @runs[id - 1].request
      if parts is some(made) {
        if (if made.outcome is :good { made.good } else { made.scrapped }) == 0 { return false }
        if made.outcome is not :good { @flag_setting(request, :defect(id)) }
      }

      @runs[id - 1] = Ran { request, is_going: false, parts }
    }
    :record_run(id, note) => {
      if id > @runs.size or @runs[id - 1].trial is not none { return false }
      is_good = (@runs[id - 1].parts else return false).outcome is :good
      asked = @approval_of(id)
      if is_good and asked.standing is :flagged(_) | :revoked and note.is_blank() { return false }
      position = @trials.count(trial => trial.mold == asked.mold)
      if not @accepts(person, :record(asked.mold, asked.setting, is_good)) { return false }
      @runs[id - 1].trial = position
    }
  }

  true
}

fn Asked.move_to(edit self, standing: Standing) {
  @standing = standing
  @steps += 1
}

fn Model.decided(self, shown: Situation, choice: Choice) -> Standing {
  positions = @standing_trials(@requests[shown.id - 1].mold).map(trial => trial.position)
  match (choice, shown.placement) {
    (:approve, :inside) => :approved(:around(positions))
    (:approve, :outside(nearest)) => :approved(:near(nearest, positions))
    (:approve, :untried) => :approved(:nothing)
    (:decline, _) => :declined
    (:revoke, _) => :revoked
  }
}

fn Model.flag_dependents(edit self, mold: Int, position: Size) {
  (left, trials) = (@standing_trials(mold), @trials.filter(trial => trial.mold == mold))
  for edit request in @requests {
    is_flagged = request.mold == mold and match request.standing {
      :approved(:around(positions)) =>
        not surrounds(left.filter(trial => positions.has(trial.position)), request.setting)
      :approved(:near(nearest, positions)) => {
        kept = left.filter(trial => positions.has(trial.position))
        nearest == position or positions.any(then => not surrounds(kept, trials[then].setting))
      }
      else => false
    }

    if is_flagged { request.move_to(:flagged(:withdrawal(position))) }
  }
}

fn Model.flag_newly_warned(edit self, before: Model, position: Size) {
  for i, request in before.requests {
    if @requests[i].standing is not :approved(_) { continue }
    if @warnings(request).any(bad => not before.warnings(request).has(bad)) {
      @requests[i].move_to(:flagged(:withdrawal(position)))
    }
  }
}

fn Model.flag_around(edit self, bad: Attempt) {
  good = @standing_trials(bad.mold)
  for edit request in @requests {
    if request.mold != bad.mold or request.standing is not :approved(_) { continue }
    if good.all(other => distance(bad, request.setting) <= distance(other, request.setting)) {
      request.move_to(:flagged(:bad_trial(bad.position)))
    }
  }
}

fn Model.flag_setting(edit self, id: Int, cause: Cause) {
  doubted = copy @requests[id - 1]
  for edit request in @requests {
    is_twin = request.mold == doubted.mold and request.setting == doubted.setting
    if is_twin and request.standing is :approved(_) { request.move_to(:flagged(cause)) }
  }
}

// ## Making up a day at the plant

// This favors what can succeed, and a grid so small that points often repeat, tie or fall in line.
// `screens` has what people have looked at, some of it long ago.
pub type Day { rng: random.Rng, screens: List<Situation> = [] }

pub fn Day.new(seed: u64) -> Day { Day { rng: random.new(seed) } }

fn Day.one_of<T: Copy>(edit self, items: [T]) -> T { copy items[@rng.below(items.size)] }

fn Day.point(edit self) -> Setting { Setting(200 + @rng.below(5), 60 + @rng.below(5)) }

pub fn Day.next(edit self, model: Model) -> (Person, Act) {
  (mold, anyone) = (@one_of([1, 1, 1, 2 + @rng.below(model.molds.size - 1)]), @one_of(Person.all))
  keeper = @one_of([Person.eva, :eva, :eva, :ada, :ada, anyone])
  if @rng.below(35) == 0 {
    (original, name) = (@one_of([1, 2, model.molds.size]), "M-{2 + @rng.below(6)}")
    resin = @one_of<Text>(["PP", "PP", "PP", "PP", "PC", ""])
    return (keeper, :copy_mold(original, name, resin))
  }

  if not model.requests.is_empty() and @rng.below(5) == 0 {
    act = @run_step(model, mold)
    return (if act is :record_run(_, _) | :decide(_, _, _) { keeper } else { anyone }, act)
  }

  approvals = model.requests.filter(it => it.standing is :approved(_))
  if not approvals.is_empty() and @rng.below(7) == 0 {
    if @rng.below(2) == 0 { return twin_step(model, approvals[approvals.size - 1]) }
    warned = approvals.last_where(it => not model.warnings(it).is_empty())
    return (keeper, @trial_step(model, warned else approvals[approvals.size - 1]))
  }

  reason: Text = if @rng.below(8) == 0 { " " } else { "Why not" }
  trials = model.trials.filter(trial => trial.mold == mold)
  standing = trials.filter(trial => trial.stands)
  roll = @rng.below(100)
  if roll < 35 {
    // The more trials stand, the likelier a withdrawal, so the outline keeps growing and shrinking.
    if @rng.below(14) >= standing.size {
      return (keeper, :record(mold, @point(), @rng.below(5) > 0))
    }

    position = if roll < 3 { @rng.below(trials.size + 1) } else { @one_of(standing).position }
    return (keeper, :withdraw(mold, position, reason))
  }

  if roll < 45 or model.requests.is_empty() { return (anyone, :ask(mold, @point())) }
  id = max(1, model.requests.size - @rng.below(12))
  earlier = model.requests[id - 1]
  if roll < 50 { return (earlier.owner, :ask(mold, earlier.setting)) }
  if roll < 53 { return (@one_of([earlier.owner, anyone]), :cancel(id)) }
  if roll < 59 { return (anyone, :ask(earlier.mold, earlier.setting)) }

  // A revocation matters most where the setting has been approved for someone else too.
  same = model.requests.filter(it => it.setting == earlier.setting and it != earlier)
  if roll < 85 and same.any(it => it.standing is :approved(_) | :flagged(_)) {
    is_due = earlier.standing is not :waiting and same.any(it => it.standing is :approved(_))
    return (keeper, :decide(model.situation(id), if is_due { :revoke } else { :approve }, reason))
  }

  // One request is declined while another for that setting is on someone's screen,
  twin = model.requests[..id - 1].find_last_where(it => same.has(it) and it.standing is :waiting)
  if roll < 85 and earlier.standing is :waiting and twin is some(i) {
    @screens.push(model.situation(i + 1))
    return (keeper, :decide(model.situation(id), :decline, reason))
  }

  // and they then decide it.
  if @screens.last()?.id is some(open_id)
      and (@screens.last()?.rejection_count != model.rejections(open_id).size
        or @screens.last()?.defect_count != model.defects(open_id).size) {
    return (keeper, :decide(@screens.pop() else panic("it has a last"), :approve, reason))
  }

  @screens.push(model.situation(id))
  age = if roll < 80 { 0 } else { @rng.below(min(@screens.size, 20)) }
  choice =
    @one_of([Choice.approve, :approve, :approve, :approve, :approve, :approve, :decline, :revoke])
  (@one_of([Person.lee, :eva, anyone]), :decide(@screens[@screens.size - 1 - age], choice, reason))
}

// With so many flags, a setting would seldom stand approved twice by chance.
fn twin_step(model: Model, approval: Asked) -> (Person, Act) {
  twin = model.requests.find_last_where(it => {
    (it.mold, it.setting) == (approval.mold, approval.setting)
      and it.standing is :waiting | :flagged(_)
  })

  i = twin else return (:tom, :ask(approval.mold, approval.setting))
  (:eva, :decide(model.situation(i + 1), :approve, "It's needed"))
}

// The good trial that's nearest to an approval outweighs the bad ones beyond it, until it's
// withdrawn.
fn Day.trial_step(edit self, model: Model, approval: Asked) -> Act {
  (mold, good) = (approval.mold, model.standing_trials(approval.mold))
  nearest = closest(good, approval.setting) else return :record(mold, @point(), true)
  if model.standing_trials(mold, is_good: false).size > model.warnings(approval).size {
    return :withdraw(mold, nearest.position, "Why not")
  }

  // One that's flagged and approved again has a warning already.
  :record(
    mold,
    if model.warnings(approval).is_empty() { approval.setting } else { @point() },
    false,
  )
}

fn Day.run_step(edit self, model: Model, mold: Int) -> Act {
  (roll, recent) = (@rng.below(10), max(1, model.runs.size - @rng.below(3)))
  if roll == 0 {
    return :record_run(recent, if @rng.below(3) == 0 { "Checked" } else { " " })
  }

  // A setting that was being run is likely to be approved again.
  if roll is 2 | 7
      and model.runs.get(recent - 1) is some(run)
      and model.stage(run.request) is :flagged {
    return :decide(model.situation(run.request), :approve, "It's needed")
  }

  going = model.runs_on(mold).first_where(id => model.runs[id - 1].is_going)
  if roll == 1 or (roll < 7 and going is not none) {
    // A request for that setting may be on someone's screen as the run ends.
    if going is some(id) {
      setting = model.approval_of(id).setting
      i = model.requests.find_last_where(it => it.setting == setting) else panic("it ran")
      @screens.push(model.situation(i + 1))
    }

    outcome = @one_of([Outcome.good, :good, :flash, :warping])
    parts = Parts { outcome, good: @rng.below(5), scrapped: @rng.below(5) }
    return :end(going else recent, if @rng.below(6) == 0 { none } else { parts })
  }

  ids = List.filled_by(model.requests.size, i => i + 1)
  approved = ids.filter(id => model.requests[id - 1].standing is :approved(_))
  :start(@one_of(if roll == 9 or approved.is_empty() { ids } else { approved }))
}

// Names what's hard about a step that's about to be taken, if anything is.
fn hard_case(before: Model, person: Person, act: Act) -> Str? {
  var after = copy before
  is_accepted = after.accepts(person, act)
  match act {
    :copy_mold(mold, _, _) if is_accepted => {
      last = try after.trials.last_where(it => it.mold == after.molds.size)
      if mold > 2 { return "copies a copy" }
      if last.source != (mold, last.position) { "a copy renumbers" } else { none }
    }
    :copy_mold(mold, name, _)
      if before.molds[mold - 1].resin.is_blank()
        and after.accepts(person, :copy_mold(1, name, "PP")) => "copies from a blank resin"
    :copy_mold(mold, name, _) => if after.accepts(person, :copy_mold(mold, name, "PP")) {
      "copies to another resin"
    } else {
      none
    }
    :record(mold, _, false) if is_accepted => {
      position = before.trials.count(trial => trial.mold == mold)
      flag: Standing = :flagged(:bad_trial(position))
      i = try after.requests.find_where(it => it.mold == mold and it.standing == flag)
      is_named = after.situation(i + 1).bad_neighbor == position
      if is_named {
        "flagged by a bad trial"
      } else {
        "flagged, though another bad trial is nearer"
      }
    }
    :withdraw(mold, position, _) if is_accepted => {
      var by_outline = Model { ..after, requests: before.requests }
      by_outline.flag_dependents(mold, position)
      for j, request in by_outline.requests {
        if request == after.requests[j] { continue }
        is_first = before.warnings(request).is_empty()
        return if is_first { "exposed to a bad trial" } else { "exposed to a second bad trial" }
      }

      i = try after.requests.find_where(it => it.standing == :flagged(:withdrawal(position)))
      match before.requests[i].standing {
        :approved(:near(nearest, _)) if nearest == position => "flagged outside"
        :approved(:near(_, _)) => "flagged outside, though its nearest stands"
        :approved(_) if after.situation(i + 1).placement is :inside => "flagged, though inside"
        :approved(_) => "flagged inside"
        else => none
      }
    }
    :ask(mold, setting) => {
      same = try before.requests.last_where(it => it.owner == person and it.setting == setting)
      if same.standing is not :flagged(_) { return none }
      if same.mold == mold { "repeats a flagged request" } else { "repeats on another mold" }
    }
    :decide(shown, choice, _) if before.choices(person, shown.id).has(choice) => {
      current = before.situation(shown.id)
      is_flagged = before.stage(shown.id) is :flagged
      if is_accepted and after.requests.any(it => it.standing == :flagged(:revocation(shown.id))) {
        return if is_flagged { "revoking a flag flags a twin" } else { "revoking flags a twin" }
      }

      if is_accepted and is_flagged { return "decides a flag" }
      if shown == current { return none }
      if (Situation { ..shown, step_count: current.step_count }) == current { return "old history" }
      if (Situation { ..shown, bad_neighbor: current.bad_neighbor }) == current {
        return "old warning"
      }

      if (Situation { ..shown, rejection_count: current.rejection_count }) == current {
        return "old rejections"
      }

      if (Situation { ..shown, defect_count: current.defect_count }) == current {
        return "old defects"
      }

      if shown.placement is :outside(_)
          and current.placement is :outside(_)
          and (Situation { ..shown, placement: current.placement }) == current {
        "old nearest"
      } else {
        none
      }
    }
    :start(id) if not is_accepted and before.stage(id) is :approved => {
      going = try before.runs_on(before.requests[id - 1].mold).first()
      if before.signal(going) is :stop { "starts beside a Stop" } else { "starts beside a run" }
    }
    :start(id) if before.stage(id) is :flagged => "starts on a flag"
    :end(id, _) if is_accepted => {
      flag_count = after.requests.count(it => it.standing == :flagged(:defect(id)))
      if flag_count > 1 { "a defect flags a twin" } else { none }
    }
    :record_run(id, _) if before.runs.get(id - 1)?.trial is not none => "records a run again"
    :record_run(_, _) if after.requests != before.requests => "a recorded run flags"
    :record_run(id, _) if not is_accepted and after.accepts(person, :record_run(id, "Checked")) =>
      "a good run lacks its note"
    else => none
  }
}

// A comparison that never got to these would pass all the same.
test "the days that are made up reach the hard cases often" {
  var counts = Map<Text, Int>()
  for seed in 0..20 {
    var model = Model {}, day = Day(u64(seed))
    for _ in 0..500 {
      (person, act) = day.next(model)
      if hard_case(model, person, act) is some(name) { counts.get_or_insert(name, 0) += 1 }
      _ = model.accepts(person, act)
    }
  }

  expect counts.size == 29 and counts.all((_, count) => count >= 5)
}
