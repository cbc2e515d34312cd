// What a made-up day has to reach, or a comparison with the model would pass all the same.
import ./decisions { Situation }
import ./model { Act, Model, Person, Standing }
import ./model_days { Day }

// Names what's hard about a step that's about to be taken, if anything is.
fn hard_case(before: Model, person: Person, act: Act) -> Str? {
  var after = copy before
  is_accepted = after.accepts(person, act)
  match act {
    :copy_mold(mold, _, _) if is_accepted => {
      last = try after.trials.last_where(it => it.mold == after.molds.size)
      if mold > 2 { return "copies a copy" }
      if last.source != (mold, last.position) { "a copy renumbers" } else { none }
    }
    :copy_mold(mold, name, _)
      if before.molds[mold - 1].resin.is_blank()
        and after.accepts(person, :copy_mold(1, name, "PP")) => "copies from a blank resin"
    :copy_mold(mold, name, _) => if after.accepts(person, :copy_mold(mold, name, "PP")) {
      "copies to another resin"
    } else {
      none
    }
    :record(mold, _, false) if is_accepted => {
      position = before.trials.count(trial => trial.mold == mold)
      flag: Standing = :flagged(:bad_trial(position))
      i = try after.requests.find_where(it => it.mold == mold and it.standing == flag)
      is_named = after.situation(i + 1).bad_neighbor == position
      if is_named {
        "flagged by a bad trial"
      } else {
        "flagged, though another bad trial is nearer"
      }
    }
    :withdraw(mold, position, _) if is_accepted => {
      var by_outline = Model { ..after, requests: before.requests }
      by_outline.flag_dependents(mold, position)
      for j, request in by_outline.requests {
        if request == after.requests[j] { continue }
        is_first = before.warnings(request).is_empty()
        return if is_first { "exposed to a bad trial" } else { "exposed to a second bad trial" }
      }

      i = try after.requests.find_where(it => it.standing == :flagged(:withdrawal(position)))
      match before.requests[i].standing {
        :approved(:near(nearest, _)) if nearest == position => "flagged outside"
        :approved(:near(_, _)) => "flagged outside, though its nearest stands"
        :approved(_) if after.situation(i + 1).placement is :inside => "flagged, though inside"
        :approved(_) => "flagged inside"
        else => none
      }
    }
    :ask(mold, setting) => {
      same = try before.requests.last_where(it => it.owner == person and it.setting == setting)
      if same.standing is not :flagged(_) { return none }
      if same.mold == mold { "repeats a flagged request" } else { "repeats on another mold" }
    }
    :decide(shown, choice, _) if before.choices(person, shown.id).has(choice) => {
      current = before.situation(shown.id)
      is_flagged = before.stage(shown.id) is :flagged
      if is_accepted and after.requests.any(it => it.standing == :flagged(:revocation(shown.id))) {
        return if is_flagged { "revoking a flag flags a twin" } else { "revoking flags a twin" }
      }

      if is_accepted and is_flagged { return "decides a flag" }
      if shown == current { return none }
      if (Situation { ..shown, step_count: current.step_count }) == current { return "old history" }
      if (Situation { ..shown, bad_neighbor: current.bad_neighbor }) == current {
        return "old warning"
      }

      if (Situation { ..shown, rejection_count: current.rejection_count }) == current {
        return "old rejections"
      }

      if (Situation { ..shown, defect_count: current.defect_count }) == current {
        return "old defects"
      }

      if shown.placement is :outside(_)
          and current.placement is :outside(_)
          and (Situation { ..shown, placement: current.placement }) == current {
        "old nearest"
      } else {
        none
      }
    }
    :start(id) if not is_accepted and before.stage(id) is :approved => {
      going = try before.runs_on(before.requests[id - 1].mold).first()
      if before.signal(going) is :stop { "starts beside a Stop" } else { "starts beside a run" }
    }
    :start(id) if before.stage(id) is :flagged => "starts on a flag"
    :end(id, _) if is_accepted => {
      flag_count = after.requests.count(it => it.standing == :flagged(:defect(id)))
      if flag_count > 1 { "a defect flags a twin" } else { none }
    }
    :record_run(id, _) if before.runs.get(id - 1)?.trial is not none => "records a run again"
    :record_run(_, _) if after.requests != before.requests => "a recorded run flags"
    :record_run(id, _) if not is_accepted and after.accepts(person, :record_run(id, "Checked")) =>
      "a good run lacks its note"
    else => none
  }
}

test "the days that are made up reach the hard cases often" {
  var counts = Map<Text, Int>()
  for seed in 0..20 {
    var model = Model {}, day = Day(u64(seed))
    for _ in 0..500 {
      (person, act) = day.next(model)
      if hard_case(model, person, act) is some(name) { counts.get_or_insert(name, 0) += 1 }
      _ = model.accepts(person, act)
    }
  }

  expect counts.size == 29 and counts.all((_, count) => count >= 5)
}
