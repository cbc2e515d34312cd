// A slow, plain plant, written from NOTES.md for other tests to compare the server with. It borrows
// the server's types, but mustn't call any of its code.
import ../share/request { Cause, Choice, Stage }
import ../share/run { Parts }
import ../share/setting { Setting }
import ../share/trial { Placement }
import ./decisions { Situation }
import ./roles { Role }

pub table Person | role: Role {
  tom            | :technician
  lee            | :shift_lead
  eva            | :engineer
  ada            | :admin
}

pub type Act =
  | copy_mold(mold: Int, name: Text, resin: Text)
  | record(mold: Int, setting: Setting, is_good: Bool)
  | withdraw(mold: Int, position: Size, reason: Text)
  | ask(mold: Int, setting: Setting)
  | cancel(id: Int)
  | decide(shown: Situation, choice: Choice, reason: Text)
  | start(request: Int)
  | end(run: Int, parts: Parts?)
  | record_run(run: Int, note: Text)

pub data Tool { name: Text, resin: Text }

// `source` is the mold and the position of the trial that it was copied from.
pub data Attempt {
  mold: Int,
  position: Size,
  setting: Setting,
  is_good: Bool,
  stands: Bool = true,
  source: (Int, Size)? = none,
}

// An approval keeps the very trials that it rests on, by their positions.
pub type Support = around(List<Size>) | near(Size, beside: List<Size>) | nothing

pub type Standing = waiting | approved(Support) | flagged(Cause) | declined | revoked | canceled

pub data Asked {
  owner: Person,
  mold: Int,
  setting: Setting,
  standing: Standing = :waiting,
  steps: Int = 0,
}

pub data Ran { request: Int, is_going: Bool = true, parts: Parts? = none, trial: Size? = none }

pub data Model {
  molds: List<Tool> = [Tool { name: "M-1", resin: "PP" }, Tool { name: "M-2", resin: "" }],
  trials: List<Attempt> = [],
  requests: List<Asked> = [],
  runs: List<Ran> = [],
}

// ## Geometry

fn area(a: Setting, b: Setting, c: Setting) -> Int {
  a.temperature * (b.pressure - c.pressure)
    + b.temperature * (c.pressure - a.pressure)
    + c.temperature * (a.pressure - b.pressure)
}

fn is_between(value: Int, a: Int, b: Int, c: Int) -> Bool {
  min(a, min(b, c)) <= value <= max(a, max(b, c))
}

// A point is in a convex hull if it's in a triangle of three of its points, which may coincide.
fn surrounds(trials: [Attempt], point: Setting) -> Bool {
  for i, first in trials {
    for j, second in trials[..i + 1] {
      for third in trials[..j + 1] {
        (a, b, c) = (first.setting, second.setting, third.setting)
        if is_between(point.temperature, a.temperature, b.temperature, c.temperature)
            and is_between(point.pressure, a.pressure, b.pressure, c.pressure)
            and area(point, a, b).abs() + area(point, b, c).abs() + area(point, c, a).abs()
              == area(a, b, c).abs() {
          return true
        }
      }
    }
  }

  false
}

fn distance(trial: Attempt, point: Setting) -> Int {
  (trial.setting.temperature - point.temperature).pow(2)
    + (trial.setting.pressure - point.pressure).pow(2)
}

pub fn closest(trials: [Attempt], point: Setting) -> Attempt? {
  trials.min_by(trial => (distance(trial, point), trial.position))
}

// ## What people see

pub fn Model.standing_trials(self, mold: Int, is_good: Bool = true) -> List<Attempt> {
  @trials.filter(trial => trial.mold == mold and trial.stands and trial.is_good == is_good)
}

// The mold and the position of each standing copy of a trial, however it was handed down.
pub fn Model.copies(self, mold: Int, position: Size) -> List<(Int, Size)> {
  @trials
    .filter(trial => trial.stands and @descends_from(trial, (mold, position)))
    .map(trial => (trial.mold, trial.position))
}

fn Model.descends_from(self, trial: Attempt, ancestor: (Int, Size)) -> Bool {
  source = trial.source else return false
  parent = @trials.first_where(it => (it.mold, it.position) == source) else panic("none is deleted")
  source == ancestor or @descends_from(parent, ancestor)
}

// The other requests for that setting that were declined or revoked, the highest id first.
pub fn Model.rejections(self, id: Int) -> List<Int> {
  request = @requests[id - 1]
  var found = List<Int>()
  for i, other in reverse @requests {
    is_twin = i + 1 != id and other.mold == request.mold and other.setting == request.setting
    if is_twin and other.standing is :declined | :revoked { found.push(i + 1) }
  }

  found
}

// The ids of a mold's runs, newest first.
pub fn Model.runs_on(self, mold: Int) -> List<Int> {
  ids = List.filled_by(@runs.size, i => @runs.size - i)
  ids.filter(id => @approval_of(id).mold == mold)
}

pub fn Model.approval_of(self, run: Int) -> Asked { copy @requests[@runs[run - 1].request - 1] }

// Those of one request's setting.
pub fn Model.runs_like(self, id: Int) -> List<Int> {
  request = @requests[id - 1]
  @runs_on(request.mold).filter(run => @approval_of(run).setting == request.setting)
}

pub fn Model.defects(self, id: Int) -> List<Int> {
  @runs_like(id).filter(run => @runs[run - 1].parts is some(parts) and parts.outcome is not :good)
}

pub type Signal = running | stop | over

pub fn Model.signal(self, id: Int) -> Signal {
  if not @runs[id - 1].is_going { return :over }
  if @approval_of(id).standing is :flagged(_) | :revoked { :stop } else { :running }
}

// The standing bad trials that are at least as near to a request as every good one.
pub fn Model.warnings(self, request: Asked) -> List<Attempt> {
  (point, good) = (request.setting, @standing_trials(request.mold))
  @standing_trials(request.mold, is_good: false)
    .filter(bad => good.all(other => distance(bad, point) <= distance(other, point)))
}

pub fn Model.situation(self, id: Int) -> Situation {
  request = @requests[id - 1]
  (point, good) = (request.setting, @standing_trials(request.mold))
  placement: Placement = match closest(good, point) {
    none => :untried
    some(nearest) => if surrounds(good, point) { :inside } else { :outside(nearest.position) }
  }

  Situation {
    id,
    step_count: request.steps,
    placement,
    bad_neighbor: closest(@warnings(request), point)?.position,
    rejection_count: @rejections(id).size,
    defect_count: @defects(id).size,
  }
}

pub fn Model.stage(self, id: Int) -> Stage {
  match @requests[id - 1].standing {
    :waiting => if @situation(id).placement is :inside { :for_shift_lead } else { :for_engineer }
    :approved(_) => :approved
    :flagged(_) => :flagged
    :declined => :declined
    :revoked => :revoked
    :canceled => :canceled
  }
}

// What someone who looked at a request now could decide.
pub fn Model.choices(self, person: Person, id: Int) -> List<Choice> {
  request = @requests[id - 1]
  if person == request.owner or person is :tom { return [] }
  if person is :lee and @situation(id).placement is not :inside { return [] }
  match request.standing {
    :waiting => [:approve, :decline]
    :approved(_) => [:revoke]
    :flagged(_) => [:approve, :revoke]
    else => []
  }
}

// ## What people do

// Returns whether it's accepted. If it isn't, nothing changes.
pub fn Model.accepts(edit self, person: Person, act: Act) -> Bool {
  is_engineer = person is :eva | :ada
  match act {
    :copy_mold(mold, name, resin) => {
      if not is_engineer or @molds.any(it => it.name == name) { return false }
      kept = @trials.filter(trial => trial.mold == mold and trial.stands)
      is_same_named_resin = not resin.is_blank() and resin == @molds[mold - 1].resin
      if not kept.is_empty() and not is_same_named_resin { return false }
      @molds.push(Tool { name, resin })
      for position, trial in kept {
        @trials.push(Attempt {
          ..trial,
          mold: @molds.size,
          position,
          source: (mold, trial.position),
        })
      }
    }
    :record(mold, setting, is_good) => {
      if not is_engineer { return false }
      position = @trials.count(trial => trial.mold == mold)
      @trials.push(Attempt { mold, position, setting, is_good })

      // The order of work on two molds leaves no trace.
      @trials.sort_by(trial => trial.mold)
      if not is_good { @flag_around(Attempt { mold, position, setting, is_good }) }
    }
    :withdraw(mold, position, reason) => {
      if not is_engineer or reason.is_blank() { return false }
      found = @trials.find_where(it => it.mold == mold and it.position == position and it.stands)
      before = copy self
      @trials[found else return false].stands = false
      @flag_dependents(mold, position)
      @flag_newly_warned(before, position)
    }
    :ask(mold, setting) => {
      own = @requests.filter(it => it.owner == person and it.mold == mold and it.setting == setting)
      if own.any(it => it.standing is :waiting | :flagged(_)) { return false }
      if @requests.count(it => it.owner == person and it.standing is :waiting) >= 200 {
        return false
      }

      @requests.push(Asked { owner: person, mold, setting })
    }
    :cancel(id) => {
      request = @requests[id - 1]
      if request.owner != person or request.standing is not :waiting { return false }
      @requests[id - 1].move_to(:canceled)
    }
    :decide(shown, choice, reason) => {
      if shown != @situation(shown.id) or not @choices(person, shown.id).has(choice) {
        return false
      }

      is_doubtful = shown.placement is not :inside
        or shown.bad_neighbor is not none
        or not @rejections(shown.id).is_empty()
        or not @defects(shown.id).is_empty()
      if reason.is_blank() and (choice is not :approve or is_doubtful) { return false }

      standing = @decided(shown, choice)
      @requests[shown.id - 1].move_to(standing)
      if choice is :revoke { @flag_setting(shown.id, :revocation(shown.id)) }
    }
    :start(id) => {
      is_busy = @runs_on(@requests[id - 1].mold).any(run => @runs[run - 1].is_going)
      if is_busy or @stage(id) is not :approved { return false }
      @runs.push(Ran { request: id })
    }
    :end(id, parts) => {
      if id > @runs.size or not @runs[id - 1].is_going { return false }
      request = @runs[id - 1].request
      if parts is some(made) {
        if (if made.outcome is :good { made.good } else { made.scrapped }) == 0 { return false }
        if made.outcome is not :good { @flag_setting(request, :defect(id)) }
      }

      @runs[id - 1] = Ran { request, is_going: false, parts }
    }
    :record_run(id, note) => {
      if id > @runs.size or @runs[id - 1].trial is not none { return false }
      is_good = (@runs[id - 1].parts else return false).outcome is :good
      asked = @approval_of(id)
      if is_good and asked.standing is :flagged(_) | :revoked and note.is_blank() { return false }
      position = @trials.count(trial => trial.mold == asked.mold)
      if not @accepts(person, :record(asked.mold, asked.setting, is_good)) { return false }
      @runs[id - 1].trial = position
    }
  }

  true
}

fn Asked.move_to(edit self, standing: Standing) {
  @standing = standing
  @steps += 1
}

fn Model.decided(self, shown: Situation, choice: Choice) -> Standing {
  positions = @standing_trials(@requests[shown.id - 1].mold).map(trial => trial.position)
  match (choice, shown.placement) {
    (:approve, :inside) => :approved(:around(positions))
    (:approve, :outside(nearest)) => :approved(:near(nearest, positions))
    (:approve, :untried) => :approved(:nothing)
    (:decline, _) => :declined
    (:revoke, _) => :revoked
  }
}

pub fn Model.flag_dependents(edit self, mold: Int, position: Size) {
  (left, trials) = (@standing_trials(mold), @trials.filter(trial => trial.mold == mold))
  for edit request in @requests {
    is_flagged = request.mold == mold and match request.standing {
      :approved(:around(positions)) =>
        not surrounds(left.filter(trial => positions.has(trial.position)), request.setting)
      :approved(:near(nearest, positions)) => {
        kept = left.filter(trial => positions.has(trial.position))
        nearest == position or positions.any(then => not surrounds(kept, trials[then].setting))
      }
      else => false
    }

    if is_flagged { request.move_to(:flagged(:withdrawal(position))) }
  }
}

fn Model.flag_newly_warned(edit self, before: Model, position: Size) {
  for i, request in before.requests {
    if @requests[i].standing is not :approved(_) { continue }
    if @warnings(request).any(bad => not before.warnings(request).has(bad)) {
      @requests[i].move_to(:flagged(:withdrawal(position)))
    }
  }
}

fn Model.flag_around(edit self, bad: Attempt) {
  good = @standing_trials(bad.mold)
  for edit request in @requests {
    if request.mold != bad.mold or request.standing is not :approved(_) { continue }
    if good.all(other => distance(bad, request.setting) <= distance(other, request.setting)) {
      request.move_to(:flagged(:bad_trial(bad.position)))
    }
  }
}

fn Model.flag_setting(edit self, id: Int, cause: Cause) {
  doubted = copy @requests[id - 1]
  for edit request in @requests {
    is_twin = request.mold == doubted.mold and request.setting == doubted.setting
    if is_twin and request.standing is :approved(_) { request.move_to(:flagged(cause)) }
  }
}
