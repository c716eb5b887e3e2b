// Draws the compass, the ruler and the pencil. Each is a chain of joints that turn, so a tip
// follows its ink exactly between keyframes.
import markup
import ./compass { Compass }
import ./motion { Track }
import ./ruler { Ruler }
import ./smil { Playback, Property, number }

pub fn compass_of(playback: Playback, compass: Compass) -> Html {
  track = compass.track
  if not track.changes_after(playback.span.start) { return "" }

  // Each leg is drawn along the x axis. The first runs from the needle up to the hinge, and the
  // second from the hinge down to the pencil.
  leg = number(compass.leg)
  needle_leg: Html = """
    <path class="steel" d="M0 0L26 -2V2Z"/><path class="leg" d="M24 -3.5L{leg} -7V7L24 3.5Z"/><rect class="brass" x="22" y="-5.5" width="13" height="11" rx="2"/>
    """
  pencil_leg: Html = """
    <path class="leg" d="M0 -7L{number(compass.leg - 56.0)} -4V4L0 7Z"/><g id="compass-tip" transform="translate({leg} 0) rotate(180)">{pencil_of(70)}<rect class="brass" x="48" y="-7.5" width="15" height="15" rx="2"/></g>
    """
  handle: Html = """
    <rect class="dark" x="-4.5" y="-46" width="9" height="36" rx="4"/><circle class="brass" r="13"/><circle class="dark" r="4.5"/>
    """

  lean = track.map(pose => compass.lean(pose.width).to_degrees())
  lowered = joint(playback, :rotate, lean, degrees => [2.0 * degrees], pencil_leg)
  upright = joint(playback, :rotate, lean, degrees => [degrees], handle)
  legs: Html = """
    {needle_leg}<g transform="translate({leg} 0)">{lowered}{upright}</g>
    """
  opened = joint(playback, :rotate, lean, degrees => [-degrees], legs)
  turned_over = joint(playback, :scale, track, pose => [1.0, pose.side], opened)
  aimed = joint(playback, :rotate, track, pose => [pose.angle.to_degrees()], turned_over)
  placed = joint(playback, :translate, track, pose => [pose.needle.x, pose.needle.y], aimed)
  """
    <g id="compass" opacity="0">{playback.animate(:opacity, track, pose => [pose.opacity])}{placed}</g>

    """
}

// A straightedge has no scale, since a construction never measures with it.
pub fn ruler_of(playback: Playback, ruler: Ruler) -> Html {
  track = ruler.track
  if not track.changes_after(playback.span.start) { return "" }

  (left, length) = (number(-ruler.length / 2.0), number(ruler.length))
  body: Html = """
    <rect class="ruler" x="{left}" y="1.5" width="{length}" height="42" rx="3"/><path class="bevel" d="M{left} 10h{length}"/><circle class="bevel" cx="{number(ruler.length / 2.0 - 22.0)}" cy="27" r="5"/>
    """
  aimed = joint(playback, :rotate, track, pose => [pose.angle.to_degrees()], body)
  placed = joint(playback, :translate, track, pose => [pose.middle.x, pose.middle.y], aimed)

  // The pencil leans away from the ruler.
  pencil: Html = """
    <g id="pencil-tip" transform="rotate(-62)">{pencil_of(130)}<rect class="eraser" x="128" y="-5.5" width="14" height="11" rx="3"/><rect class="steel" x="124" y="-5.5" width="9" height="11"/></g>
    """
  leaning = joint(playback, :rotate, track, pose => [pose.angle.to_degrees()], pencil)
  held = joint(playback, :translate, track, pose => [pose.tip.x, pose.tip.y], leaning)
  """
    <g id="ruler" opacity="0">{playback.animate(:opacity, track, pose => [pose.opacity])}{placed}{held}</g>

    """
}

// The tip is at the origin, and the pencil lies along the x axis.
fn pencil_of(length: Int) -> Html {
  """
    <path class="wood" d="M0 0L22 -5.5V5.5Z"/><path class="dark" d="M0 0L8 -2V2Z"/><rect class="paint" x="22" y="-5.5" width="{length - 22}" height="11"/>
    """
}

fn joint<T>(
  playback: Playback,
  property: Property,
  track: Track<T>,
  numbers: fn(T) -> List<F64>,
  content: Html,
) -> Html {
  "<g>{playback.animate(property, track, numbers)}{content}</g>"
}
