// Lays out the title above the picture, and the captions below it. Lengths are in pixels, from the
// top left corner of each band.
import markup
import ./captions
import ./clip { Clip, Ending }
import ./drawing { page_width }
import ./figure { Figure }
import ./lettering { Column }
import ./motion { Span, Track }
import ./performance { Performance }
import ./plan { Id, Plan }
import ./smil { Playback, number }

pub data Band { height: Int, texts: List<Html> }

// What the band below the picture says for a while.
data Card { step: Int?, heading: List<Text>, lines: List<Text>, is_fault: Bool = false }

// Lines of text, one under another, by the first one's baseline and the distance to the next.
data Rows { first: Int, spacing: Int }

const title_side_margin = 15.0
const title_bottom_margin = 17
const title_column = Column { width: page_width - 2.0 * title_side_margin, font_size: 25.0 }
const title_rows = Rows { first: 35, spacing: 30 }

// A card has its step's number in the left margin, and then its heading over its caption.
const card_left_margin = 104
const card_right_margin = 10
const card_bottom_margin = 23
const card_width = page_width - F64(card_left_margin + card_right_margin)
const heading_column = Column { width: card_width, font_size: 15.0 }
const caption_column = Column { width: card_width, font_size: 20.0 }

const number_rows = Rows { first: 38, spacing: 21 }
const heading_rows = Rows { first: 27, spacing: 20 }
const heading_to_caption = 28
const lone_caption_baseline = 46
const caption_spacing = 26

const card_fade_time = 60

// With no title, there's no band.
pub fn title_band(title: Str) -> Band {
  lines = title_column.wrap(title)
  if lines.is_empty() { return Band { height: 0, texts: [] } }

  texts = List<Html>.filled_by(lines.size, row => {
    """
      <text class="title" x="{number(page_width / 2.0)}" y="{title_rows.baseline(row)}">{lines[row]}</text>
      """
  })

  Band { height: title_rows.baseline(lines.size - 1) + title_bottom_margin, texts }
}

// `sentences` has the caption of each step that was drawn, whether or not it's in the clip.
pub fn caption_band(
  playback: Playback,
  plan: Plan,
  figure: Figure,
  sentences: [Text],
  clip: Clip,
  show: Performance,
) -> Band {
  cards = List.filled_by(sentences.size, id => step_card(plan, id, sentences[id]))
  out_of = captions.out_of(plan)
  var texts = List<Html>()
  for id in clip.first..show.cues.size {
    texts.push(cards[id].write(playback, out_of, show.cues[id].span))
  }

  closing = closing_card(plan, figure, clip.ending(plan, figure))
  texts.push(closing.write(playback, out_of, show.finale))

  // The band has room for all of the whole animation's cards, so that all clips are one size.
  var height = closing_card(plan, figure, Clip.whole(plan).ending(plan, figure)).height()
  for card in cards { height = max(height, card.height()) }
  Band { height, texts }
}

fn step_card(plan: Plan, id: Id, words: Str) -> Card {
  heading = heading_column.wrap(captions.headings_over(plan, id))
  Card { step: id + 1, heading, lines: caption_column.wrap(words) }
}

// A stop is shown as the step that couldn't be done.
fn closing_card(plan: Plan, figure: Figure, ending: Ending) -> Card {
  words = captions.closing_words(plan, figure, ending)
  match ending {
    :stopped(_) => Card { ..step_card(plan, figure.objects.size, words), is_fault: true }
    :complete | :continued(_) => Card { step: none, heading: [], lines: caption_column.wrap(words) }
  }
}

// Every card has room for one line of heading and one of caption.
fn Card.height(self) -> Int {
  caption_rows(max(1, @heading.size)).baseline(max(1, @lines.size) - 1) + card_bottom_margin
}

fn Card.write(self, playback: Playback, out_of: Str, span: Span) -> Html {
  var opacity = Track.new(0.0), texts = List<Html>()
  opacity.change(Span { start: span.start, end: span.start + card_fade_time }, 1.0)
  if span.end < playback.span.end {
    opacity.change(Span { start: span.end - card_fade_time, end: span.end }, 0.0)
  }

  if @step is some(step) {
    x = card_left_margin / 2
    texts.push("""
      <text class="number" x="{x}" y="{number_rows.baseline(0)}">{step}</text><text class="count" x="{x}" y="{number_rows.baseline(1)}">{out_of}</text>
      """)
  }

  for row, line in @heading {
    texts.push("""
      <text class="heading" x="{card_left_margin}" y="{heading_rows.baseline(row)}">{line}</text>
      """)
  }

  for row, line in @lines {
    texts.push("""
      <text class="caption" x="{card_left_margin}" y="{caption_rows(@heading.size).baseline(row)}">{line}</text>
      """)
  }

  class = if @is_fault { "card fault" } else { "card" }
  """
    <g class="{class}" opacity="{number(opacity.current())}">{playback.fade(opacity)}{texts}</g>

    """
}

fn caption_rows(heading_lines: Size) -> Rows {
  first = match heading_lines {
    0 => lone_caption_baseline
    else => heading_rows.baseline(heading_lines - 1) + heading_to_caption
  }

  Rows { first, spacing: caption_spacing }
}

fn Rows.baseline(self, row: Int) -> Int { @first + @spacing * row }
