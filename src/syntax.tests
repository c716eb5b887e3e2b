fn operation_of(line: Str) -> Operation { parse("f", line).statements[0].operation }

fn complaint(text: Str) -> Text {
  _ = parse("f", text) catch e { return "{e.location.text()}: {e.message}" }
  "accepted"
}

test "each basic step is read" {
  expect operation_of("A = point(-1.5, 2)")
    == :point(Coordinates { point: vec2(-1.5, 2.0), written: ("-1.5", "2") })
  expect operation_of("ray(A, B')") == :straight(:ray, "A", "B'")
  expect operation_of("ω = circle(O, P)") == :circle("O", :between("O", "P"))
  expect operation_of("circle(O, A, B)") == :circle("O", :between("A", "B"))
  expect operation_of("P = intersect(c, d)") == :intersect("c", "d", none)
}

test "each way to open the compass is read, and its words can be labels too" {
  expect operation_of("circle(O) over half A B") == :circle("O", :over_half("A", "B"))
  expect operation_of("circle(O) short of A B") == :circle("O", :short_of("A", "B"))
  expect operation_of("circle(O) short of A {each("", "# B", "\"B\"")}")
    == :circle("O", :short_of("A", none))
  expect operation_of("over = circle(half) over half over half")
    == :circle("half", :over_half("over", "half"))
  expect operation_of("short = circle(of) short of of short")
    == :circle("of", :short_of("of", "short"))
  expect operation_of("across = circle(O) across across") == :circle("O", :across("across"))
  expect operation_of("like = circle(O) like like") == :circle("O", :like("like"))
}

test "a circle that has only its center needs its words" {
  expect complaint("circle(O) {each("", "over A B", "short A", "overhalf A B", "\"Draw\"")}")
    == "f:1: a circle needs a width. Follow it with one of: over half P Q, short of P, across s, like c"
  expect complaint("circle(O) over half A") == "f:1: `over half` needs 2 points"
  expect complaint("circle(O) short of") == "f:1: `short of` needs 1 or 2 points"
  expect complaint("circle(O) across") == "f:1: `across` needs a line, a ray or a segment"
  expect complaint("circle(O) like") == "f:1: `like` needs a circle"
  expect complaint("circle(O) short of A B C") == "f:1: didn't expect `C` here"
  expect complaint("circle(O, A) short of B") == "f:1: didn't expect `short of B` here"
}

test "a point on a shape needs `at` and a number" {
  expect operation_of("P = point(s) at -0.25") == :point_on("s", -0.25)
  expect operation_of("at = point(at) at 90 \"Mark it\"") == :point_on("at", 90.0)
  expect complaint("P = point(s) {each("", "0.5", "at0.5")}")
    == "f:1: a point on a shape needs a place. Follow it with `at` and a number"
  expect complaint("P = point{each("(s) at", "(s) at B", "(x, 1)", "()")}")
    == "f:1: expected a number, such as -2.5"
}

test "each way to choose is read" {
  rule = each(Rule.all)
  points: List<Text> = copy ["A", "B"].map(name => "{name}")[..rule.point_count]
  expect operation_of("P = intersect(c, d) {rule.words} {points.join(" ")}")
    == :intersect("c", "d", Choice { rule, points })
}

test "comments and blank lines are skipped, but counted" {
  script =
    parse("f", "\u{feff}# Euclid\r\n\r\ntitle \"No. #1\" # first\r\n  P, Q = intersect(c, d)")
  expect script.title == "No. #1"
  expect script.statements.map(it => (it.location.line, it.names)) == [(4, ["P", "Q"])]
}

type Content = blank | comment | step | step_and_comment

table Ending | text: Str {
  lf         | "\n"
  crlf       | "\r\n"
  cr         | "\r"
}

test "every step is read and every line is counted, however each line ends" (
  lines: [(Content, Ending)],
) {
  var text = "", step_lines = List<Int>()
  for at, (content, ending) in lines {
    if content is :step | :step_and_comment {
      text.add("line(A, B)")
      step_lines.push(at + 1)
    }

    if content is :comment | :step_and_comment { text.add("# a note") }

    // With nothing between them, a CR and an LF would be one ending.
    if text.ends_with("\r") and ending == :lf { text.add(" ") }
    text.add(ending.text)
  }

  expect parse("f", text).statements.map(it => it.location.line) == step_lines
  expect complaint(text + "line(A)") == "f:{lines.size + 1}: a line needs two points"
}

test "a mistake is reported with its line" {
  expect complaint("\nA = point(1, x)") == "f:2: expected a number, such as -2.5"
  expect complaint("A = point({"9".repeat(400)}, 0)") == "f:1: this number is too large"
  expect complaint("line(A)") == "f:1: a line needs two points"
  expect complaint("A, B line(C, D)") == "f:1: expected `=` after the labels"
  expect complaint("P = intersect(c, d) left of A") == "f:1: `left of` needs 2 points"
  expect complaint("P = intersect(c, d) uppermost") == "f:1: didn't expect `uppermost` here"
  expect complaint("title \"a") == "f:1: the closing quote is missing"
  expect complaint("title \"a\"\ntitle \"b\"") == "f:2: there's already a title"
}
