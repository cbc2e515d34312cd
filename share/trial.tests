pub fn signed(user_id: Str) -> Signature {
  Signature { user_id, name: user_id, at: Moment.epoch(), note: "" }
}

pub fn tried(setting: Setting, outcome: Outcome = :good) -> Trial {
  Trial { setting, outcome, recorded: signed("eva") }
}

pub fn withdrawn(trial: Trial) -> Trial { Trial { ..trial, withdrawn: signed("eva") } }

test "bad trials and withdrawn ones prove nothing" {
  trials = [tried(Setting(200, 60), :flash), withdrawn(tried(Setting(200, 60)))]
  expect place(trials, Setting(200, 60)) is :untried
}

test "the nearest good trial is by a straight line, and needn't be a corner" {
  trials = [
    tried(Setting(200, 60)),
    tried(Setting(240, 60)),
    tried(Setting(220, 100)),
    tried(Setting(220, 62)),
    tried(Setting(220, 58), :short_shot),
  ]

  expect place(trials, Setting(220, 57)) == :outside(3)

  // Adding the two differences would choose the first of these.
  apart = [tried(Setting(210, 60)), tried(Setting(206, 66))]
  expect place(apart, Setting(200, 60)) == :outside(1)
}

test "of two good trials that are equally near, the earlier is shown" {
  trials = [tried(Setting(240, 60)), tried(Setting(200, 60))]
  expect place(trials, Setting(220, 50)) == :outside(0)
}

test "a bad trial is pointed out only while it stands, and is as near as a good one" {
  (good, bad) = (tried(Setting(200, 60)), tried(Setting(210, 60), :flash))
  expect bad_neighbor([good, bad], Setting(205, 60)) == 1
  expect bad_neighbor([good, bad], Setting(204, 60)) is none
  expect bad_neighbor([good, withdrawn(bad)], Setting(210, 60)) is none
}

test "with no good trial, the nearest bad one is pointed out however far it is" {
  (far, near) = (tried(Setting(600, 600), :flash), tried(Setting(400, 400), :warping))
  expect bad_neighbor([far, near], Setting(1, 1)) == 1
  expect bad_neighbor([withdrawn(tried(Setting(1, 1))), far], Setting(1, 1)) == 1
  expect bad_neighbor([], Setting(1, 1)) is none
}
