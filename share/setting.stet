// A setting is a point on a mold's chart, with temperature across and pressure up. Both are whole
// numbers, so the geometry is exact, and nothing is rounded into or out of an outline.

pub const highest = 600

pub type Celsius = Int where 1 <= it <= highest, "Enter a whole number from 1 to 600."
pub type Megapascals = Int where 1 <= it <= highest, "Enter a whole number from 1 to 600."

pub data Setting { temperature: Celsius, pressure: Megapascals }

pub fn Setting.new(temperature: Celsius, pressure: Megapascals) -> Setting {
  Setting { temperature, pressure }
}

pub fn Setting.text(self) -> Text { "{@temperature} °C, {@pressure} MPa" }

// One degree counts as much as one megapascal, as it does on the chart.
pub fn Setting.distance_squared(self, other: Setting) -> Int {
  (across, up) = (other.temperature - @temperature, other.pressure - @pressure)
  across * across + up * up
}

// For someone who stands at `from` and faces `toward`, this is positive if `other` is to their
// left, negative if it's to their right, and zero if the three are in line.
pub fn turn(from: Setting, toward: Setting, other: Setting) -> Int {
  (toward.temperature - from.temperature) * (other.pressure - from.pressure)
    - (toward.pressure - from.pressure) * (other.temperature - from.temperature)
}

// For the same person, this is positive if `other` is in front of them.
pub fn advance(from: Setting, toward: Setting, other: Setting) -> Int {
  (toward.temperature - from.temperature) * (other.temperature - from.temperature)
    + (toward.pressure - from.pressure) * (other.pressure - from.pressure)
}
