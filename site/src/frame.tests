test "every setting is in the plot, and a click on it picks it" (settings: List<Setting>) {
  frame = Frame.around(settings)
  for setting in settings {
    expect frame.shows(setting)
    expect frame.setting_at(frame.x(setting.temperature), frame.y(setting.pressure)) == setting
  }

  expect frame.temperature_ticks().size >= 2 and frame.pressure_ticks().size >= 2
}

test "a click on an axis, or below zero, picks nothing" {
  frame = Frame.around([Setting(1, 1)])
  expect frame.setting_at(left - 1.0, 100.0) is none
  expect frame.setting_at(left + 1.0, 100.0) is none
}
