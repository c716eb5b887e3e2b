// Writes the animation. A viewer that can't animate shows the picture as it ends.
import markup
import math { pi }
import ./bands
import ./captions
import ./clip { Clip }
import ./drawing { Mark, on_circle, page_height, page_width }
import ./figure { Figure }
import ./geometry { Point }
import ./instruments
import ./labels
import ./motion { Span, Time, Trace, Track }
import ./performance { Cue }
import ./plan { Id, Plan }
import ./smil { Playback, number }

pub data Options { title: Text?, speed: F64, repeats: Bool, clip: Clip }

const style: Html = embed "style.html"

const appear_time = 200

pub fn animation(plan: Plan, figure: Figure, marks: [Mark], options: Options) -> Text {
  sentences = captions.instructions(plan, marks)
  clip = options.clip
  show = performance.perform(plan, marks, sentences, clip)
  span = Span { start: show.opening, end: show.finale.end }
  playback = Playback { span, speed: options.speed, repeats: options.repeats }

  top = bands.title_band(options.title else "")
  bottom = bands.caption_band(playback, plan, figure, sentences, clip, show)
  (width, height) = (number(page_width), number(F64(top.height + bottom.height) + page_height))

  picture = picture_of(playback, plan, marks, clip, show.cues, show.finale)
  ruler = instruments.ruler_of(playback, show.ruler)
  compass = instruments.compass_of(playback, show.compass)
  document: Html = """
    <svg xmlns="http://www.w3.org/2000/svg" viewBox="0 0 {width} {height}" width="{width}" height="{height}">
    <title>{options.title else captions.plain_title}</title>
    {style}<rect class="paper" width="{width}" height="{height}"/>
    <g transform="translate(0 {top.height})">
    {picture}{ruler}{compass}</g>
    <rect class="band" width="{width}" height="{top.height}"/>{top.texts}
    <g transform="translate(0 {number(F64(top.height) + page_height)})">
    <rect class="band" width="{width}" height="{bottom.height}"/>
    {bottom.texts}</g>
    </svg>

    """
  document.xml()
}

// The layers are, from the bottom: highlights, lines and arcs, and then points and labels.
fn picture_of(
  playback: Playback,
  plan: Plan,
  marks: [Mark],
  clip: Clip,
  cues: [Cue],
  finale: Span,
) -> Html {
  glows = glow_tracks(plan, clip, cues, finale)
  places = labels.place(plan, marks)
  var below = List<Html>(), middle = List<Html>(), above = List<Html>()
  for id, mark in marks {
    if not clip.shows(id, mark) { continue }

    cue = cues[id]
    if glows[id].keys.size > 1 { below.push(glow_of(playback, mark, cue, glows[id])) }

    // A pointer goes under the dot that it ends at.
    var tags = List<Html>()
    if places[id]?.pointer is some(pointer) {
      tags.push("""
        <path class="pointer" d="{path_of(:line(pointer.from, pointer.to))}"/>
        """)
    }

    if mark.ink is :dot(at) {
      tags.push("""
        <circle class="dot" id="point-{id + 1}" cx="{number(at.x)}" cy="{number(at.y)}" r="{if mark.is_helper { 4 } else { 5 }}"/>
        """)
    } else {
      middle.push(shown(playback, mark, cue, cue.span.start, strokes_of(playback, id, cue)))
    }

    if places[id]?.middle is some(at) and plan.steps[id].label is some(label) {
      tags.push("""
        <text class="label" x="{number(at.x)}" y="{number(at.y + 6.0)}">{label}</text>
        """)
    }

    if not tags.is_empty() { above.push(shown(playback, mark, cue, cue.drawn_at, tags)) }
  }

  "{below}{middle}{above}"
}

// Shows part of a mark from a given time until the mark fades.
fn shown(playback: Playback, mark: Mark, cue: Cue, from: Time, content: [Html]) -> Html {
  var opacity = Track.new(0.0)
  opacity.change(Span { start: from, end: from + appear_time }, 1.0)
  if cue.fade is some(fade) { opacity.change(fade, 0.0) }
  class = if mark.is_helper { "helper" } else { "kept" }
  """
    <g class="{class}" opacity="{number(opacity.current())}">{playback.fade(opacity)}{content}</g>

    """
}

// Each stroke is one dash, which slides onto its path as the pencil moves. It starts a little way
// off, where its round cap doesn't show.
fn strokes_of(playback: Playback, id: Id, cue: Cue) -> List<Html> {
  var paths = List<Html>()
  for stroke in cue.strokes {
    var offset = Track.new(1.001)
    offset.change(stroke.span, 0.0)
    sliding = playback.animate(:dash_offset, offset, it => [it])
    paths.push("""
      <path class="ink step-{id + 1}" d="{path_of(stroke.trace)}" pathLength="1">{smil.one_dash()}{sliding}</path>
      """)
  }

  paths
}

fn path_of(trace: Trace) -> Text {
  match trace {
    :line(from, to) => "M{coordinates(from)}L{coordinates(to)}"
    :arc(circle, from, to) => {
      // An SVG arc is given by its ends, which fix it poorly once it nears a half circle.
      pieces = ((to - from).abs() / (pi / 2.0)).ceil().to_int() else panic("an angle is finite")
      radius = number(circle.radius)
      var path = "M{coordinates(on_circle(circle, from))}"
      for piece in 1..=pieces {
        end = on_circle(circle, from + (to - from) * F64(piece) / F64(pieces))
        path.add("A{radius} {radius} 0 0 {if to > from { 1 } else { 0 }} {coordinates(end)}")
      }

      path
    }
  }
}

fn coordinates(point: Point) -> Text { "{number(point.x)} {number(point.y)}" }

// For each mark, a track that lights it up during each of the clip's steps that needs it. Those of
// a step that stopped the construction stay lit.
fn glow_tracks(plan: Plan, clip: Clip, cues: [Cue], finale: Span) -> List<Track<F64>> {
  var tracks = List.filled(cues.size, Track.new(0.0))
  for id in clip.first..min(cues.size + 1, clip.end) {
    span = cues.get(id)?.span else finale
    action = plan.steps[id].action
    for used in Set.of(action.points_used() + action.shapes_used()) {
      tracks[used].change(Span { start: span.start, end: span.start + appear_time }, 0.6)
      if id < cues.size {
        tracks[used].change(Span { start: span.end - appear_time, end: span.end }, 0.0)
      }
    }
  }

  tracks
}

fn glow_of(playback: Playback, mark: Mark, cue: Cue, opacity: Track<F64>) -> Html {
  shape: Html = if mark.ink is :dot(at) {
    """
      <circle class="glow" cx="{number(at.x)}" cy="{number(at.y)}" r="6"/>
      """
  } else {
    """
      <path class="glow" d="{cue.strokes.map(stroke => path_of(stroke.trace)).join("")}"/>
      """
  }

  """
    <g opacity="{number(opacity.current())}">{playback.fade(opacity)}{shape}</g>

    """
}
