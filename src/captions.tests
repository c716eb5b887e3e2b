import ./figure { construct }
import ./helpers { marks_of, plan_of, two_circles, two_points }
import ./sketch { Recipe, any_clip, generated }

fn last_instruction(text: Str) -> Text {
  plan = plan_of(text)
  instructions(plan, marks_of(plan))[plan.steps.size - 1]
}

fn why_stopped(text: Str) -> Text {
  plan = plan_of(text)
  figure = construct(plan)
  explanation(plan, figure, figure.stop else return "finished")
}

test "each kind of step has an instruction" {
  expect last_instruction("{two_points}; r = ray(B, A)") == "Draw ray r from B through A."
  expect last_instruction("{two_points}; line(A, B)") == "Draw the line through A and B."
  expect last_instruction("{two_points}; circle(B, A, B)")
    == "Open the compass to the width AB, put the needle on B and draw the circle."
  expect last_instruction(two_circles)
    == "Keep the width BA, put the needle on B and draw circle d."
  expect last_instruction("{two_circles}; C = intersect(c, d) left of A B")
    == "Mark C where circle c and circle d meet, left of AB."

  method = "method f(A, B) \{; c = circle(A, B); d = circle(B, A); P, Q = intersect(c, d); }"
  expect last_instruction("{two_points}; f(A, B); {method}")
    == "Mark Q₁ where the circles about A and B meet, other than P₁."
}

test "a chosen width has the same words, whether or not the compass has it already" {
  (step, opening) = each(
    ("over half B A", "to more than half of BA"),
    ("short of B", "to any width short of B"),
    ("short of C B", "to any width short of C and B"),
    ("across s", "wide enough to cross ray s twice"),
  )

  before = "{two_points}; C = point(0, 9); s = ray(B, C); {each("", "circle(A) {step}")}"
  expect last_instruction("{before}; c = circle(A) {step}")
    == "Open the compass {opening}, put the needle on A and draw circle c."
}

test "a copy keeps the width if the steps make it the last, from whichever circle" {
  rest = "of circle c, put the needle on B and draw the circle."
  expect last_instruction("{two_circles}; line(A, B); circle(B) like c") == "Keep the width {rest}"
  expect last_instruction("{two_circles}; circle(A) short of B; circle(B) like c")
    == "Open the compass to the width {rest}"
}

test "a stop is explained in the teacher's labels" {
  sides = "{two_points}; C = point(9, 1); D = point(9, 2); s = segment(A, B)"
  expect why_stopped("{sides}; l = line(C, D); P = intersect(s, l)")
    == "segment s and line l don't meet, though they would if extended"
  expect why_stopped("{sides}; c = circle(D, C); P = intersect(s, c)")
    == "segment s and circle c don't meet"
  expect why_stopped("{sides}; c = circle(A, B); P, Q = intersect(s, c)")
    == "segment s and circle c have no point in common other than P"
  expect why_stopped("{two_points}; C = point(0, 0); circle(A, C)")
    == "A and C are at the same place"
  expect why_stopped("{sides}; P = point(s) at 1.1") == "P would be off segment s"
  expect why_stopped("{sides}; l = line(A, B); P = point(l) at 9000000")
    == "P would be too far away to draw"
}

test "a teacher's captions use the labels that the picture shows" {
  plan = plan_of("""
    method far_side(O, X) -> Y "Reflect \{X} in \{O} to get \{Y}" \{
      c = circle(O, X) "Swing \{X} about \{O}."
      l = line(O, X)
      Y = intersect(l, c) "Call it \{Y}, on \{l}."
    }
    method step_out(O, X) -> Z \{
      Y = far_side(O, X)
      Z = far_side(Y, O) "Once more, for \{Z}"
    }
    {two_points}; C = step_out(A, B)
    """)
  expect listing(plan, marks_of(plan), Clip.whole(plan)).lines() == [
    "1. Start with point A.",
    "2. Start with point B.",
    "Step out (A, B)",
    "  Reflect B in A to get Y₁",
    "    3. Swing B about A.",
    "    4. Draw the line through A and B.",
    "    5. Call it Y₁, on line AB.",
    "  Once more, for C",
    "    6. Swing A about Y₁.",
    "    7. Draw the line through Y₁ and A.",
    "    8. Call it C, on line Y₁A.",
  ]
}

// Lists a step that has the same words as its caption, its method's heading and a caller's caption.
fn listed_with(words: Str) -> Text {
  plan = plan_of("""
    method inner() "{words}" \{; A = point(0, 0) "{words}"; }
    method outer() \{; inner(); }
    outer() "{words}"
    """)
  listing(plan, marks_of(plan), Clip.whole(plan))
}

test "the listing shows a tab as a space, and any other control character as U+FFFD" (codes: [u8]) {
  var written = "", shown = ""
  for code in codes + [u8(each(0..33))] {
    // These would end the line or the caption, or begin a label.
    if code is '\n' | '\r' | ';' | '"' | '{' { continue }
    written.push_char(Char(code))
    shown.add(if code == 9 { " " } else if code < 32 { "\u{fffd}" } else { "{Char(code)}" })
  }

  expect listed_with(written) == "{shown}\n  {shown}\n    1. {shown}\n"
}

// This goes by the text of the whole listing, where a step is under the nearest line above it at
// each smaller indent.
test "a clip lists its own steps, under every heading that they're in" (recipe: Recipe, seed: u32) {
  plan = generated(recipe)
  (marks, clip) = (marks_of(plan), any_clip(plan, seed))
  var expected = "", unlisted = List<Text>()
  for line in listing(plan, marks, Clip.whole(plan)).lines() {
    unlisted.retain(heading => indent_of(heading) < indent_of(line))
    number = line.trim().cut('.').0.to_int() else {
      unlisted.push(line)
      continue
    }

    if clip.first < number <= clip.end {
      for heading in unlisted { expected.add("{heading}\n") }
      expected.add("{line}\n")
      unlisted.clear()
    }
  }

  expect listing(plan, marks, clip) == expected
}

fn indent_of(line: Str) -> Int { line.size - line.trim_start().size }
