// Values that change over time, and the strokes that instruments draw.
import ./geometry { Circle, Point }

// Milliseconds from the start of the animation, at normal speed.
pub type Time = Int

pub data Span { start: Time, end: Time }

// A pencil's path. An arc's angles are in radians, and it can run either way.
pub type Trace = line(from: Point, to: Point) | arc(Circle, from: F64, to: F64)

pub data Stroke { span: Span, trace: Trace }

pub data Keyframe<T> { time: Time, value: T }

// A value eases from each keyframe to the next. Strokes ease in the same way, which is what keeps a
// pencil at the end of its ink.
pub type Track<T> { pub readonly keys: List<Keyframe<T>> }

pub fn Track.new<T>(take value: T) -> Track<T> { Track { keys: [Keyframe { time: 0, value }] } }

pub fn Track.current<T: Copy>(self) -> T { @keys[@keys.size - 1].value }

pub fn Track.changes_after<T>(self, time: Time) -> Bool { @keys[@keys.size - 1].time > time }

pub fn Track.map<T, U>(self, convert: fn(T) -> U) -> Track<U> {
  Track { keys: @keys.map(key => Keyframe { time: key.time, value: convert(key.value) }) }
}

// Holds the current value until the span starts, and reaches the new one as it ends.
pub fn Track.change<T: Copy>(edit self, span: Span, take value: T) {
  require @keys[@keys.size - 1].time <= span.start <= span.end

  if @keys[@keys.size - 1].time < span.start {
    @keys.push(Keyframe { time: span.start, value: @current() })
  }

  @keys.push(Keyframe { time: span.end, value })
}

// Starts to fade an instrument to its hidden pose, unless it's there already. Nothing waits for it.
pub fn Track.fade_out<T: Copy + Equal>(edit self, at: Time, take hidden: T) {
  if @current() != hidden { @change(Span { start: at, end: at + fade_time }, hidden) }
}

// Moves the clock on, and returns the time that passed.
pub fn spend(edit clock: Time, duration: Time) -> Span {
  require duration >= 0

  clock += duration
  Span { start: clock - duration, end: clock }
}

// A hand takes a moment to start and stop, and longer to cover more pixels.
pub fn moving_time(pixels: F64) -> Time { 350 + rounded(0.9 * pixels) }

pub fn drawing_time(pixels: F64) -> Time { 450 + rounded(1.5 * pixels) }

pub const fade_time = 250

fn rounded(milliseconds: F64) -> Time {
  milliseconds.round().to_int() else panic("a move is finite")
}

// Returns the angle that's nearest to `near`, of those a whole number of periods from `radians`.
pub fn nearest_angle(radians: F64, near: F64, period: F64) -> F64 {
  radians + period * ((near - radians) / period).round()
}

pub fn heading(from: Point, to: Point) -> F64 { (to.y - from.y).atan2(to.x - from.x) }
