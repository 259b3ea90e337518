// Watches the sensors through two turns of the field, and reduces what it saw to six crossings.
import ./angle { Angle }
import ./array
import ./board { Pattern, Sensor }
import ./fault { Fault }

pub const turns = 2

// An edge that lies where the sweep starts and ends may be seen once more, or once less.
const edges_per_sensor = 2 * turns
const min_crossings = 6 * turns - 1
const max_crossings = 6 * turns + 1
const max_drift = 3 * angle.degree  // of one crossing, from one turn to the next
const max_skew = 3 * angle.degree   // of a sensor's two edges, from half a turn apart

// The sensors changed to `pattern` while the field pointed `at` this angle.
pub data Crossing { pattern: Pattern, at: Angle }

// One turn's crossings, in the order that they came.
pub type Turn = [Crossing; 6]

pub type Health = ok | stuck_low | stuck_high | erratic | bridged(Sensor)

// Any count past `max_crossings` is refused alike, so counting stops there and can't overflow.
type Count = Int where 0 <= it <= max_crossings + 1

fn one_more(count: Count) -> Count { min(count + 1, max_crossings + 1) }

pub type Recorder {
  pattern: Pattern,
  crossings: [Crossing; max_crossings] = [Crossing { pattern: 0, at: 0 }; max_crossings],
  crossing_count: Count = 0,
  edge_counts: [Count; 3] = [0; 3],            // by Sensor
  first_edges: [[Angle; 3]; 3] = [[0; 3]; 3],  // by Sensor
  was_seen: [Bool; 8] = [false; 8],            // by Pattern
}

pub fn Recorder.new(pattern: Pattern) -> Recorder {
  var recorder = Recorder { pattern }
  recorder.was_seen[pattern] = true
  recorder
}

pub fn Recorder.note(edit self, pattern: Pattern, at: Angle) {
  if pattern == @pattern { return }

  for i, sensor in Sensor.all {
    if sensor.is_high(pattern) != sensor.is_high(@pattern) {
      edges = @edge_counts[i]
      if edges < @first_edges[i].size { @first_edges[i][edges] = at }
      @edge_counts[i] = one_more(edges)
    }
  }

  if @crossing_count < max_crossings { @crossings[@crossing_count] = Crossing { pattern, at } }
  @crossing_count = one_more(@crossing_count)
  @was_seen[pattern] = true
  @pattern = pattern
}

// The caller has to know that the wheel turned, or a sensor would be blamed for standing still.
pub fn Recorder.finish(self) -> Turn {
  health: [Health; 3] = array.from_fn(i => @health(Sensor.all[i]))
  if health != [:ok, :ok, :ok] { fail Fault.bad_sensors(health) }
  if not (min_crossings <= @crossing_count <= max_crossings) { fail Fault.impossible_patterns }

  for i in 6..@crossing_count {
    (first, again) = (@crossings[i - 6], @crossings[i])
    if again.pattern != first.pattern { fail Fault.impossible_patterns }
    if angle.between(first.at, again.at).abs() > max_drift { fail Fault.sweeps_disagree }
  }

  array.from_fn(i => @crossings[i])
}

// The crossings of `finish`, as they came again. One that the sweep ended before is left as it was.
pub fn Recorder.second_turn(self) -> Turn {
  array.from_fn(i => @crossings[if i + 6 < @crossing_count { i + 6 } else { i }])
}

fn Recorder.health(self, sensor: Sensor) -> Health {
  edges = @edge_counts[Int(sensor)]
  if edges == 0 {
    return if sensor.is_high(@pattern) { :stuck_high } else { :stuck_low }
  }

  // Two working sensors read alike if they sit at the same angle, but each is high for half a turn.
  // Wires that touch are high only while both sensors are, which is less.
  is_regular = (edges - edges_per_sensor).abs() <= 1
  if is_regular and switches_each_half_turn(@first_edges[Int(sensor)]) { return :ok }

  for other in Sensor.all {
    if other != sensor and not @ever_differed(sensor, other) { return :bridged(other) }
  }

  if is_regular { :ok } else { :erratic }
}

// A rotor that's still settling behind the field drifts, so this allows for a whole turn's drift.
fn switches_each_half_turn(edges: [Angle; 3]) -> Bool {
  [first, opposite, again] = edges
  skew = angle.half - angle.between(first, opposite).abs()
  skew <= max_skew + angle.between(first, again).abs()
}

fn Recorder.ever_differed(self, one: Sensor, other: Sensor) -> Bool {
  for pattern, was_seen in @was_seen {
    if was_seen and one.is_high(u8(pattern)) != other.is_high(u8(pattern)) { return true }
  }

  false
}
