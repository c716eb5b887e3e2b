// Writes tracks as SVG's own animation elements, which play even where scripts can't, as in an
// <img>.
import markup
import ./motion { Keyframe, Span, Time, Track }

// `span` is the part of the performance that's played. All elements run for the whole of it, so
// they stay in step when it repeats.
pub data Playback { span: Span, speed: F64, repeats: Bool }

pub table Property | element: Str       | selector: Str {
  opacity          | "animate"          | `attributeName="opacity"`
  dash_offset      | "animate"          | `attributeName="stroke-dashoffset"`
  translate        | "animateTransform" | `attributeName="transform" type="translate"`
  rotate           | "animateTransform" | `attributeName="transform" type="rotate"`
  scale            | "animateTransform" | `attributeName="transform" type="scale"`
}

const easing = ".4 0 .6 1"

pub fn number(value: F64) -> Text { (value.round_to(3) + 0.0).without_exponent() }

// Makes the parent a single dash, as long as its `pathLength` of 1. This isn't an attribute, since
// some viewers that can't animate ignore `pathLength` too, and would draw dashes of one pixel.
pub fn one_dash() -> Html {
  """
    <set attributeName="stroke-dasharray" to="1 2"/>
    """
}

// Animates a property of the parent element. `numbers` gives the property's value at a keyframe.
pub fn Playback.animate<T>(
  self,
  property: Property,
  track: Track<T>,
  numbers: fn(T) -> List<F64>,
) -> Html {
  length = @span.end - @span.start
  var keys = List<Keyframe<Text>>()
  for key in track.keys {
    // Of what comes before the opening, only the value that it leaves is seen.
    time = max(key.time - @span.start, 0)
    if time == 0 { keys.clear() }
    add_key(edit keys, time, numbers(key.value).map(it => number(it)).join(" "))
  }

  if keys[keys.size - 1].time < length { add_key(edit keys, length, keys[keys.size - 1].value) }

  values = keys.map(key => key.value).join(";")
  times = keys.map(key => (F64(key.time) / F64(length)).round_to(9).without_exponent()).join(";")
  splines = List.filled_by(keys.size - 1, _ => easing).join(";")
  seconds = (F64(length) / 1000.0 / @speed).without_exponent()
  ending = if @repeats { `repeatCount="indefinite"` } else { `fill="freeze"` }

  // Html refuses any data in these attributes. Only numbers and constants go in here.
  markup.any_html("""
    <{property.element} {property.selector} dur="{seconds}s" {ending} calcMode="spline" values="{values}" keyTimes="{times}" keySplines="{splines}"/>
    """)
}

pub fn Playback.fade(self, opacity: Track<F64>) -> Html { @animate(:opacity, opacity, it => [it]) }

// While a value holds still, it needs a keyframe only at each end of the pause.
fn add_key(edit keys: List<Keyframe<Text>>, time: Time, take value: Text) {
  if keys.size >= 2 and keys.last_items(2).all(key => key.value == value) { _ = keys.pop() }
  keys.push(Keyframe { time, value })
}
