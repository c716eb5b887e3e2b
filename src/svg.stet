// Writes the animation. A viewer that can't animate shows the picture as it ends.
import markup
import math { pi }
import unicode
import ./captions
import ./drawing { Mark, on_circle, page_height, page_width }
import ./figure { Figure }
import ./geometry { Point }
import ./instruments
import ./labels
import ./motion { Span, Time, Trace, Track }
import ./performance { Cue }
import ./plan { Id, Plan }
import ./smil { Playback, number }

pub data Options { title: Text?, speed: F64, repeats: Bool }

// What the band below the picture says for a while.
data Card { span: Span, step: Int?, heading: Text, lines: List<Text>, is_fault: Bool = false }

const style: Html = embed "style.html"

// These widths are in characters.
const title_width = 68
const caption_width = 84
const heading_width = 110

const line_height = 26
const appear_time = 200

pub fn animation(plan: Plan, figure: Figure, marks: [Mark], options: Options) -> Text {
  sentences = captions.instructions(plan, marks)
  show = performance.perform(plan, marks, sentences)
  playback = Playback { length: show.finale.end, speed: options.speed, repeats: options.repeats }
  cards = cards_for(plan, figure, sentences, show.cues, show.finale)

  title_lines = wrap(options.title else "", title_width)
  top = if title_lines.is_empty() { 0 } else { 22 + 30 * title_lines.size }
  band = 52 + line_height * max(1, cards.map(card => card.lines.size).max() else 1)
  (width, height) = (number(page_width), number(F64(top + band) + page_height))

  title = List<Html>.filled_by(title_lines.size, at => {
    """
      <text class="title" x="{number(page_width / 2.0)}" y="{35 + 30 * at}">{title_lines[at]}</text>
      """
  })

  picture = picture_of(playback, plan, marks, show.cues, show.finale)
  ruler = instruments.ruler_of(playback, show.ruler)
  compass = instruments.compass_of(playback, show.compass)
  captions = cards.map(card => card_of(playback, card, plan.steps.size))
  document: Html = """
    <svg xmlns="http://www.w3.org/2000/svg" viewBox="0 0 {width} {height}" width="{width}" height="{height}">
    <title>{options.title else "A construction with compass and straightedge"}</title>
    {style}<rect class="paper" width="{width}" height="{height}"/>
    <g transform="translate(0 {top})">
    {picture}{ruler}{compass}</g>
    <rect class="band" width="{width}" height="{top}"/>{title}
    <g transform="translate(0 {number(F64(top) + page_height)})">
    <rect class="band" width="{width}" height="{band}"/>
    {captions}</g>
    </svg>

    """
  document.xml()
}

// The layers are, from the bottom: highlights, lines and arcs, and then points and labels.
fn picture_of(playback: Playback, plan: Plan, marks: [Mark], cues: [Cue], finale: Span) -> Html {
  glows = glow_tracks(plan, cues, finale)
  places = labels.place(plan, marks)
  var below = List<Html>(), middle = List<Html>(), above = List<Html>()
  for id, mark in marks {
    cue = cues[id]
    if glows[id].keys.size > 1 { below.push(glow_of(playback, mark, cue, glows[id])) }

    // A pointer goes under the dot that it ends at.
    var tags = List<Html>()
    if places[id]?.pointer is some(pointer) {
      tags.push("""
        <path class="pointer" d="{path_of(:line(pointer.from, pointer.to))}"/>
        """)
    }

    if mark.ink is :dot(at) {
      tags.push("""
        <circle class="dot" id="point-{id + 1}" cx="{number(at.x)}" cy="{number(at.y)}" r="{if mark.is_helper { 4 } else { 5 }}"/>
        """)
    } else {
      middle.push(shown(playback, mark, cue, cue.span.start, strokes_of(playback, id, cue)))
    }

    if places[id]?.middle is some(at) and plan.steps[id].label is some(label) {
      tags.push("""
        <text class="label" x="{number(at.x)}" y="{number(at.y + 6.0)}">{label}</text>
        """)
    }

    if not tags.is_empty() { above.push(shown(playback, mark, cue, cue.drawn_at, tags)) }
  }

  "{below}{middle}{above}"
}

// Shows part of a mark from a given time until the mark fades.
fn shown(playback: Playback, mark: Mark, cue: Cue, from: Time, content: [Html]) -> Html {
  var opacity = Track.new(0.0)
  opacity.change(Span { start: from, end: from + appear_time }, 1.0)
  if cue.fade is some(fade) { opacity.change(fade, 0.0) }
  class = if mark.is_helper { "helper" } else { "kept" }
  """
    <g class="{class}" opacity="{number(opacity.current())}">{fading(playback, opacity)}{content}</g>

    """
}

fn fading(playback: Playback, opacity: Track<F64>) -> Html {
  playback.animate(:opacity, opacity, it => [it])
}

// Each stroke is one dash, which slides onto its path as the pencil moves. It starts a little way
// off, where its round cap doesn't show.
fn strokes_of(playback: Playback, id: Id, cue: Cue) -> List<Html> {
  var paths = List<Html>()
  for stroke in cue.strokes {
    var offset = Track.new(1.001)
    offset.change(stroke.span, 0.0)
    sliding = playback.animate(:dash_offset, offset, it => [it])
    paths.push("""
      <path class="ink step-{id + 1}" d="{path_of(stroke.trace)}" pathLength="1" stroke-dasharray="1 2">{sliding}</path>
      """)
  }

  paths
}

fn path_of(trace: Trace) -> Text {
  match trace {
    :line(from, to) => "M{coordinates(from)}L{coordinates(to)}"
    :arc(circle, from, to) => {
      // An SVG arc is given by its ends, which fix it poorly once it nears a half circle.
      pieces = ((to - from).abs() / (pi / 2.0)).ceil().to_int() else panic("an angle is finite")
      radius = number(circle.radius)
      var path = "M{coordinates(on_circle(circle, from))}"
      for piece in 1..=pieces {
        end = on_circle(circle, from + (to - from) * F64(piece) / F64(pieces))
        path.add("A{radius} {radius} 0 0 {if to > from { 1 } else { 0 }} {coordinates(end)}")
      }

      path
    }
  }
}

fn coordinates(point: Point) -> Text { "{number(point.x)} {number(point.y)}" }

// For each mark, a track that lights it up during each step that needs it. Those of a step that
// stopped the construction stay lit.
fn glow_tracks(plan: Plan, cues: [Cue], finale: Span) -> List<Track<F64>> {
  var tracks = List.filled(cues.size, Track.new(0.0))
  for id in 0..min(cues.size + 1, plan.steps.size) {
    span = cues.get(id)?.span else finale
    action = plan.steps[id].action
    for used in Set.of(action.points_used() + action.shapes_used()) {
      tracks[used].change(Span { start: span.start, end: span.start + appear_time }, 0.6)
      if id < cues.size {
        tracks[used].change(Span { start: span.end - appear_time, end: span.end }, 0.0)
      }
    }
  }

  tracks
}

fn glow_of(playback: Playback, mark: Mark, cue: Cue, opacity: Track<F64>) -> Html {
  shape: Html = if mark.ink is :dot(at) {
    """
      <circle class="glow" cx="{number(at.x)}" cy="{number(at.y)}" r="6"/>
      """
  } else {
    """
      <path class="glow" d="{cue.strokes.map(stroke => path_of(stroke.trace)).join("")}"/>
      """
  }

  """
    <g opacity="{number(opacity.current())}">{fading(playback, opacity)}{shape}</g>

    """
}

fn cards_for(
  plan: Plan,
  figure: Figure,
  sentences: [Text],
  cues: [Cue],
  finale: Span,
) -> List<Card> {
  var cards = List.filled_by(cues.size, id => {
    Card {
      span: cues[id].span,
      step: id + 1,
      heading: heading_of(plan, id),
      lines: wrap(sentences[id], caption_width),
    }
  })

  if figure.stop is some(stop) {
    lines = wrap(
      "The construction stops here: {captions.explanation(plan, figure, stop)}.",
      caption_width,
    )
    cards.push(Card {
      span: finale,
      step: cues.size + 1,
      heading: heading_of(plan, cues.size),
      lines,
      is_fault: true,
    })
  } else {
    lines: List<Text> = ["The construction is complete, in {cues.size.with_noun("step", "steps")}."]
    cards.push(Card { span: finale, step: none, heading: "", lines })
  }

  cards
}

// Names the methods that a step is inside, from the outermost, and as many of them as fit one line.
fn heading_of(plan: Plan, id: Id) -> Text {
  calls = plan.enclosing_calls(plan.steps[id].call).reversed()
  lines = wrap(calls.map(call => plan.calls[call].heading).join(" › "), heading_width)
  if lines.size > 1 { "{lines[0]} …" } else { lines.join("") }
}

fn card_of(playback: Playback, card: Card, step_count: Int) -> Html {
  var opacity = Track.new(0.0), texts = List<Html>()
  opacity.change(Span { start: card.span.start, end: card.span.start + 60 }, 1.0)
  if card.span.end < playback.length {
    opacity.change(Span { start: card.span.end - 60, end: card.span.end }, 0.0)
  }

  if card.step is some(step) {
    texts.push("""
      <text class="number" x="52" y="38">{step}</text><text class="count" x="52" y="59">of {step_count}</text>
      """)
  }

  if not card.heading.is_empty() {
    texts.push("""
      <text class="heading" x="104" y="27">{card.heading}</text>
      """)
  }

  baseline = if card.heading.is_empty() { 46 } else { 55 }
  for at, line in card.lines {
    texts.push("""
      <text class="caption" x="104" y="{baseline + line_height * at}">{line}</text>
      """)
  }

  class = if card.is_fault { "card fault" } else { "card" }
  """
    <g class="{class}" opacity="{number(opacity.current())}">{fading(playback, opacity)}{texts}</g>

    """
}

// Breaks text at spaces, and inside a word only if it's longer than a line.
fn wrap(text: Str, width: Int) -> List<Text> {
  var lines = List<Text>(), used = width
  for word in text.words() {
    if used + 1 + unicode.display_width(word) > width {
      lines.push("")
      used = 0
    } else {
      lines[lines.size - 1].add(" ")
      used += 1
    }

    for c in word.chars {
      if used + unicode.char_width(c) > width {
        lines.push("")
        used = 0
      }

      lines[lines.size - 1].push_char(c)
      used += unicode.char_width(c)
    }
  }

  lines
}
