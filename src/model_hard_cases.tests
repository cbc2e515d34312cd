// What a made-up day has to reach, or a comparison with the model would pass all the same.
import ../share/request { Choice }
import ../share/setting { Setting }
import ./decisions { Situation }
import ./model { Act, Model, Person, Standing }
import ./model_days { Day }

type HardCase =
  // Copies
  | copies_a_copy
  | copy_renumbers
  | copies_from_blank_resin
  | copies_to_another_resin
  // Bad trials
  | flagged_by_nearest_bad_trial
  | flagged_by_farther_bad_trial
  // Withdrawals
  | exposed_to_bad_trial
  | exposed_to_second_bad_trial
  | flagged_outside
  | flagged_outside_though_nearest_stands
  | flagged_inside
  | flagged_though_still_inside
  // Requests
  | repeats_flagged_request
  | repeats_on_another_mold
  // Decisions
  | revoking_flags_twin
  | revoking_a_flag_flags_twin
  | decides_a_flag
  | old_history
  | old_warning
  | old_rejections
  | old_defects
  | old_nearest
  // Runs
  | starts_beside_a_run
  | starts_beside_a_stop
  | starts_on_a_flag
  | defect_flags_twin
  | records_run_again
  | recorded_run_flags
  | good_run_lacks_note

test "the days that are made up reach the hard cases often" {
  var reached = List<HardCase>()
  for seed in 0..20 {
    var model = Model {}, day = Day(u64(seed))
    for _ in 0..500 {
      (person, act) = day.next(model)
      before = copy model
      is_accepted = model.accepts(person, act)
      step = Step { person, before, after: model, is_accepted }
      if step.hard_case(act) is some(found) { reached.push(found) }
    }
  }

  too_rare = HardCase.all.filter(wanted => reached.count(found => found == wanted) < 5)
  expect too_rare == []
}

// Who took a step, and the plant on either side of it.
data Step { person: Person, before: Model, after: Model, is_accepted: Bool }

fn Step.hard_case(self, act: Act) -> HardCase? {
  match act {
    :copy_mold(mold, _, _) if @is_accepted => @in_copy(mold)
    :copy_mold(mold, name, _) => @in_refused_copy(mold, name)
    :record(mold, _, false) if @is_accepted => @in_bad_trial(mold)
    :withdraw(mold, position, _) if @is_accepted => @in_withdrawal(mold, position)
    :ask(mold, setting) => @in_request(mold, setting)
    :decide(shown, choice, _) => @in_decision(shown, choice)
    :start(id) => @in_start(id)
    :end(id, _) if @is_accepted => @in_end(id)
    :record_run(id, _) => @in_recorded_run(id)
    else => none
  }
}

// Whether they could have done this in its place.
fn Step.would_accept(self, other: Act) -> Bool {
  var model = copy @before
  model.accepts(@person, other)
}

fn Step.in_copy(self, mold: Int) -> HardCase? {
  last = try @after.trials.last_where(it => it.mold == @after.molds.size)
  if mold > 2 { return :copies_a_copy }
  if last.source != (mold, last.position) { :copy_renumbers } else { none }
}

fn Step.in_refused_copy(self, mold: Int, name: Text) -> HardCase? {
  if @before.molds[mold - 1].resin.is_blank() and @would_accept(:copy_mold(1, name, "PP")) {
    return :copies_from_blank_resin
  }

  if @would_accept(:copy_mold(mold, name, "PP")) { :copies_to_another_resin } else { none }
}

fn Step.in_bad_trial(self, mold: Int) -> HardCase? {
  position = @before.trials.count(trial => trial.mold == mold)
  flag: Standing = :flagged(:bad_trial(position))
  i = try @after.requests.find_where(it => it.mold == mold and it.standing == flag)
  is_nearest = @after.situation(i + 1).bad_neighbor == position
  if is_nearest { :flagged_by_nearest_bad_trial } else { :flagged_by_farther_bad_trial }
}

fn Step.in_withdrawal(self, mold: Int, position: Size) -> HardCase? {
  // An approval that the outline alone wouldn't have flagged was exposed.
  var by_outline = Model { ..@after, requests: @before.requests }
  by_outline.flag_dependents(mold, position)
  for j, request in by_outline.requests {
    if request == @after.requests[j] { continue }
    is_first = @before.warnings(request).is_empty()
    return if is_first { :exposed_to_bad_trial } else { :exposed_to_second_bad_trial }
  }

  i = try @after.requests.find_where(it => it.standing == :flagged(:withdrawal(position)))
  match @before.requests[i].standing {
    :approved(:near(nearest, _)) if nearest == position => :flagged_outside
    :approved(:near(_, _)) => :flagged_outside_though_nearest_stands
    :approved(_) if @after.situation(i + 1).placement is :inside => :flagged_though_still_inside
    :approved(_) => :flagged_inside
    else => none
  }
}

fn Step.in_request(self, mold: Int, setting: Setting) -> HardCase? {
  same = try @before.requests.last_where(it => it.owner == @person and it.setting == setting)
  if same.standing is not :flagged(_) { return none }
  if same.mold == mold { :repeats_flagged_request } else { :repeats_on_another_mold }
}

fn Step.in_decision(self, shown: Situation, choice: Choice) -> HardCase? {
  if not @before.choices(@person, shown.id).has(choice) { return none }
  if not @is_accepted { return sole_difference(shown, @before.situation(shown.id)) }
  was_flagged = @before.stage(shown.id) is :flagged
  if @after.requests.any(it => it.standing == :flagged(:revocation(shown.id))) {
    return if was_flagged { :revoking_a_flag_flags_twin } else { :revoking_flags_twin }
  }

  if was_flagged { :decides_a_flag } else { none }
}

// What a screen was wrong about, if that was just one thing.
fn sole_difference(shown: Situation, current: Situation) -> HardCase? {
  if shown == current { return none }
  if (Situation { ..shown, step_count: current.step_count }) == current { return :old_history }
  if (Situation { ..shown, bad_neighbor: current.bad_neighbor }) == current { return :old_warning }
  if (Situation { ..shown, defect_count: current.defect_count }) == current { return :old_defects }
  if (Situation { ..shown, rejection_count: current.rejection_count }) == current {
    return :old_rejections
  }

  (:outside(_), :outside(_)) = (shown.placement, current.placement) else return none
  if (Situation { ..shown, placement: current.placement }) == current { :old_nearest } else { none }
}

fn Step.in_start(self, id: Int) -> HardCase? {
  if @before.stage(id) is :flagged { return :starts_on_a_flag }
  if @is_accepted or @before.stage(id) is not :approved { return none }
  going = try @before.runs_on(@before.requests[id - 1].mold).first()
  if @before.signal(going) is :stop { :starts_beside_a_stop } else { :starts_beside_a_run }
}

fn Step.in_end(self, id: Int) -> HardCase? {
  flag_count = @after.requests.count(it => it.standing == :flagged(:defect(id)))
  if flag_count > 1 { :defect_flags_twin } else { none }
}

fn Step.in_recorded_run(self, id: Int) -> HardCase? {
  if @before.runs.get(id - 1)?.trial is not none { return :records_run_again }
  if @after.requests != @before.requests { return :recorded_run_flags }
  lacks_note = not @is_accepted and @would_accept(:record_run(id, "Checked"))
  if lacks_note { :good_run_lacks_note } else { none }
}
