// How a run looks. Every screen takes a run's word and color from here, since one that's out of
// touch mustn't say Running.
import icons { Drawing }
import ../../share/request { Stage }
import ../../share/run { Parts }
import ../../src/run_log { Progress }
import ./contact_warning
import ./words

// A light's name is also a class in the style sheets. `pin` is what marks the run on a chart.
pub table Light | word: Str       | tone: Literal | icon: Drawing       | pin: Stage {
  running       | "Running"       | "primary"     | icons.circle_play   | :approved
  unconfirmed   | "Not confirmed" | "warning"     | icons.wifi_off      | :approved
  stop          | "Stop"          | "danger"      | icons.octagon_alert | :flagged
}

pub type Look = going(Light) | ended(Parts?)

pub fn look_of(progress: Progress) -> Look {
  match progress {
    :running => :going(if contact_warning.is_out_of_touch { :unconfirmed } else { :running })
    :flagged(_, _) | :revoked(_) => :going(:stop)
    :ended(report) => :ended(report.parts)
  }
}

pub fn Look.word(self) -> Str {
  match self {
    :going(light) => light.word
    :ended(none) => words.no_parts
    :ended(some(parts)) => parts.outcome.label
  }
}

pub fn Look.tone(self) -> Literal {
  match self {
    :going(light) => light.tone
    :ended(none) => "closed"
    :ended(some(parts)) => if parts.outcome is :good { "success" } else { "danger" }
  }
}
