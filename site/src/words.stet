// What the screens call things.
import ../../share/request { Cause, request_name }
import ../../share/run { Parts, run_name }
import ../../share/setting { Setting }
import ../../share/trial { trial_name }
import ../../src/molds { Details }
import ../../src/roles { Role }

pub table role(of: Role) -> Str {
  :technician => "Technician"
  :shift_lead => "Shift lead"
  :engineer   => "Engineer"
  :admin      => "Admin"
}

// Joins the parts that aren't blank, as in "Bottle cap · PP".
pub fn dotted(parts: [Text]) -> Text { parts.filter(part => not part.is_blank()).join(" · ") }

pub fn mold(of: Details) -> Text { dotted([of.name, of.part, of.resin]) }

pub fn part_and_resin(of: Details) -> Text { dotted([of.part, of.resin]) }

pub fn approvals(count: Int) -> Text {
  if count == 0 { "no approvals" } else { count.with_noun("approval", "approvals") }
}

pub fn cause(of: Cause) -> Text {
  match of {
    :withdrawal(trial) => "{trial_name(trial)} was withdrawn"
    :bad_trial(trial) => "{trial_name(trial)} made bad parts"
    :revocation(id) => "{request_name(id)} was revoked"
    :defect(id) => "{run_name(id)} ended with a defect"
  }
}

pub const no_parts = "No parts made"

pub fn counts(good: Int, scrapped: Int) -> Text {
  "{good.with_commas()} good, {scrapped.with_commas()} scrapped"
}

pub fn result_and_counts(of: Parts) -> Text { "{of.outcome.label}: {counts(of.good, of.scrapped)}" }

// How `to` differs from `from`, as in "5 °C hotter and 3 MPa lower".
pub fn difference(from: Setting, to: Setting) -> Text {
  parts = [
    change(to.temperature - from.temperature, "°C", "hotter", "colder"),
    change(to.pressure - from.pressure, "MPa", "higher", "lower"),
  ]

  parts.filter(part => not part.is_empty()).join(" and ")
}

fn change(amount: Int, unit: Str, more: Str, less: Str) -> Text {
  if amount == 0 {
    ""
  } else {
    "{amount.abs()} {unit} {if amount > 0 { more } else { less }}"
  }
}

expect difference(Setting(200, 60), Setting(205, 57)) == "5 °C hotter and 3 MPa lower"
expect difference(Setting(200, 60), Setting(200, 61)) == "1 MPa higher"
