// Where settings go in a chart. Both axes have the same scale, so that the trial which the server
// calls nearest is also the one that looks it.
import ../../share/setting { Celsius, Megapascals, Setting, highest }

// The drawing's size, and the edges of the plot within it.
pub const width = 720.0
pub const height = 490.0
pub const left = 60.0
pub const right = 700.0
pub const top = 16.0
pub const bottom = 432.0

// The setting at the middle of the plot, and the length of one degree or megapascal.
pub data Frame { temperature: F64, pressure: F64, scale: F64 }

// Fits all of the settings, with room around them to pick another.
pub fn Frame.around(settings: [Setting]) -> Frame {
  (temperature, across) = middle_and_span(settings.map(it => it.temperature)) else (230.0, 80.0)
  (pressure, up) = middle_and_span(settings.map(it => it.pressure)) else (80.0, 80.0)
  Frame { temperature, pressure, scale: min((right - left) / across, (bottom - top) / up) / 1.3 }
}

fn middle_and_span(values: [Int]) -> (F64, F64)? {
  (low, high) = (F64(try values.min()), F64(try values.max()))
  ((low + high) / 2.0, max(high - low, 20.0))
}

pub fn Frame.x(self, temperature: Int) -> F64 {
  tidy((left + right) / 2.0 + (F64(temperature) - @temperature) * @scale)
}

pub fn Frame.y(self, pressure: Int) -> F64 {
  tidy((top + bottom) / 2.0 - (F64(pressure) - @pressure) * @scale)
}

pub fn Frame.distance(self, from: Setting, to: Setting) -> F64 {
  F64(from.distance_squared(to)).sqrt() * @scale
}

fn tidy(position: F64) -> F64 { (position * 100.0).round() / 100.0 }

fn is_in_plot(x: F64, y: F64) -> Bool { left <= x <= right and top <= y <= bottom }

pub fn Frame.shows(self, setting: Setting) -> Bool {
  is_in_plot(@x(setting.temperature), @y(setting.pressure))
}

// The nearest whole setting to a place in the plot.
pub fn Frame.setting_at(self, x: F64, y: F64) -> Setting? {
  if not is_in_plot(x, y) { return none }
  temperature = (@temperature + (x - (left + right) / 2.0) / @scale).round()
  pressure = (@pressure - (y - (top + bottom) / 2.0) / @scale).round()
  Setting(try Celsius.of(try temperature.to_int()), try Megapascals.of(try pressure.to_int()))
}

// The corners of a polygon, as SVG writes them.
pub fn Frame.points(self, corners: [Setting]) -> Text {
  corners.map(it => "{@x(it.temperature).to_fixed(1)},{@y(it.pressure).to_fixed(1)}").join(" ")
}

pub fn Frame.temperature_ticks(self) -> List<Int> {
  @round_numbers().filter(tick => left <= @x(tick) <= right)
}

pub fn Frame.pressure_ticks(self) -> List<Int> {
  @round_numbers().filter(tick => top <= @y(tick) <= bottom)
}

// A small chart has larger words, so if its ticks are close it labels only every other one.
pub fn Frame.is_minor(self, tick: Int) -> Bool {
  F64(@step()) * @scale < 75.0 and tick % (2 * @step()) != 0
}

fn Frame.step(self) -> Int {
  [5, 10, 20, 50].first_where(it => F64(it) * @scale >= 48.0) else 100
}

fn Frame.round_numbers(self) -> List<Int> {
  step = @step()
  List.filled_by(highest / step + 1, i => i * step)
}
