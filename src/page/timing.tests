// When each mark, label and caption comes and goes.
import ../helpers { plan_of, standard_methods }
import ../lookahead
import ../sketch { Recipe, generated }
import ./reader { page_of }

test "each step is drawn under its own number, from objects that are finished" (recipe: Recipe) {
  plan = generated(recipe)
  page = page_of(plan)
  for id, drawn in page.drawn {
    card = page.cards[id]
    expect card.number == "{id + 1}"
    expect card.showing.gone == page.cards[id + 1].showing.appears
    expect card.showing.appears <= drawn.showing.appears and drawn.finished_at() < card.showing.gone

    // If the compass is in place already, a stroke can start while its mark is still fading in.
    expect drawn.strokes.all(
      it => drawn.showing.appears <= it.start and drawn.showing.whole < it.end
    )

    action = plan.steps[id].action
    for used in action.points_used() + action.shapes_used() {
      expect page.drawn[used].finished_at() < card.showing.appears
      expect page.drawn[used].showing.fades >= card.showing.gone
    }
  }
}

test "a construction that stops ends on that step's number, with all that it uses" (
  recipe: Recipe,
) {
  plan = generated(recipe)
  page = page_of(plan)
  count = page.drawn.size
  expect page.cards.size == count + 1 and page.cards[count].showing.fades == F64.infinity()
  expect page.cards[count].words.has("stops") == (count < plan.steps.size)
  if plan.steps.get(count) is some(step) {
    expect page.cards[count].number == "{count + 1}"
    for used in step.action.points_used() + step.action.shapes_used() {
      expect page.drawn[used].showing.fades == F64.infinity()
    }
  }
}

test "each label is written once, and comes and goes with its own mark" (recipe: Recipe) {
  plan = generated(recipe)
  page = page_of(plan)
  for id, drawn in page.drawn {
    expect drawn.label?.text == plan.steps[id].label
    label = drawn.label else continue
    expect drawn.strokes.all(stroke => stroke.end <= label.showing.appears)
    if drawn.dot is not none { expect label.showing == drawn.showing }
    expect (label.showing.fades, label.showing.gone) == (drawn.showing.fades, drawn.showing.gone)
  }
}

test "a helper fades as the caption of its last use goes, and any other mark stays" (
  recipe: Recipe,
) {
  plan = generated(recipe)
  page = page_of(plan)
  (helpers, last_uses) = (lookahead.helpers(plan), lookahead.last_uses(plan))
  for id, drawn in page.drawn {
    if helpers[id] and last_uses[id] < page.drawn.size {
      expect drawn.showing.fades == page.cards[last_uses[id]].showing.gone
      expect drawn.showing.gone - drawn.showing.fades <= 1.0
    } else {
      expect drawn.showing.fades == F64.infinity()
    }
  }
}

// This goes by the words on the page, and not by the plan's idea of what a step uses.
test "no heading or caption names a mark that has faded" (recipe: Recipe) {
  page = page_of(generated(recipe))
  labels = page.drawn.filter_map((_, drawn) => drawn.label)
  texts = Set.of(labels.map(label => label.text))
  for card in page.cards {
    for label in labels.filter(it => card.names(it.text, texts)) {
      expect label.showing.fades >= card.showing.gone
    }
  }
}

test "a helper stays for as long as a heading names it" {
  given = "V = point(0, 0); A = point(4, 0); helper B = point(3, 4); ray(V, A); ray(V, B)"
  page = page_of(plan_of("{given}; r = bisect_angle(A, V, B); {standard_methods}"))
  expect page.cards[11].number == "12"
    and page.drawn[2].showing.fades == page.cards[11].showing.gone
}
