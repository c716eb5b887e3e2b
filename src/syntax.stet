// What a teacher writes, and how it's read. Each line of a file holds at most one statement.
import scan { Scanner }
import unicode
import vectors { vec2 }
import ./geometry { Extent, Point }

pub data Location { file: Text, line: Int }

// Something that's wrong with the text, whatever the positions of the points.
pub data Mistake { location: Location, message: Text }

pub data Script {
  title: Text? = none,
  methods: List<Method> = [],
  statements: List<Statement> = [],
}

// For example: method midpoint(A, B) -> M { … }
pub data Method {
  location: Location,
  name: Text,
  parameters: List<Text>,
  results: List<Text>,
  caption: Template?,
  body: List<Statement> = [],
}

// For example: C = intersect(c, d) nearest A
pub data Statement {
  location: Location,
  role: Role,
  names: List<Text>,
  operation: Operation,
  caption: Template?,
}

// Whether a mark stays in the finished picture. A statement can begin with `keep` or `helper`.
pub type Role = kept | helper | unstated

// A caption such as "Join {A} to {B}", whose labels are replaced by what the picture calls them.
pub type Template = List<Piece>
pub type Piece = words(Text) | label(Text)

pub type Operation =
  | point(Coordinates)
  | point_on(shape: Text, at: F64)
  | straight(Extent, Text, Text)
  | circle(center: Text, Width)
  | intersect(Text, Text, Choice<Text>?)
  | call(method: Text, arguments: List<Text>)

// Where a given point is, and its two numbers as they were written, before any rounding.
pub data Coordinates { point: Point, written: (Text, Text) }

// The ways to say how far the compass is opened.
pub type Width =
  | between(Text, Text)
  | over_half(Text, Text)
  | short_of(Text, Text?)
  | across(Text)
  | like(Text)

// The ways to say which of two intersections is meant.
pub table Rule | words: Str      | point_count: Int {
  upper        | "upper"         | 0
  lower        | "lower"         | 0
  leftmost     | "leftmost"      | 0
  rightmost    | "rightmost"     | 0
  nearest      | "nearest"       | 1
  farthest     | "farthest from" | 1
  other        | "other than"    | 1
  left         | "left of"       | 2
  right        | "right of"      | 2
}

pub data Choice<T> { rule: Rule, points: List<T> }

const reserved_words: List<Text> = [
  "point", "line", "ray", "segment", "circle", "intersect", "title", "method", "keep", "helper",
]

const digits = ascii_set("0123456789")

pub fn Location.text(self) -> Text { "{@file}:{@line}" }

pub fn Location.mistake(self, message: Str) -> Mistake { Mistake { location: self, message } }

pub fn how_to_choose() -> Text {
  choices = Rule.all.map(rule => rule.words + " P Q"[..2 * rule.point_count])
  "Follow it with one of: {choices.join(", ")}"
}

pub fn parse(file: Str, text: Str) -> Script {
  var script = Script {}, open_method: Method? = none
  with_line_feeds = text.trim_prefix("\u{feff}").replace("\r\n", "\n").replace("\r", "\n")
  for index, line in with_line_feeds.lines() {
    location = Location { file, line: index + 1 }
    var input = scan.new(line, scan.Comments { line: "#" })
    if input.skip_to_token() is none { continue }
    {
      if edit open_method is some(method) {
        if input.eat_token("}") {
          script.methods.push(method)
          open_method = none
        } else if eat_keyword(edit input, "method") or eat_keyword(edit input, "title") {
          fail input.error("expected `}` first, to end the method {method.name}")
        } else {
          method.body.push(parse_statement(edit input, location))
        }
      } else if eat_keyword(edit input, "method") {
        open_method = parse_method_head(edit input, location)
      } else if eat_keyword(edit input, "title") {
        if script.title is not none { fail input.error("there's already a title") }
        script.title = parse_quoted(edit input)
      } else {
        script.statements.push(parse_statement(edit input, location))
      }

      if input.skip_to_token() is not none {
        fail input.error("didn't expect `{line[input.offset()..]}` here")
      }
    } catch e {
      fail location.mistake(e.message)
    }
  }

  if open_method is some(method) {
    fail method.location.mistake("the method {method.name} has no closing `}`")
  }

  script
}

fn parse_method_head(edit input: Scanner, location: Location) -> Method {
  name = parse_name(edit input)
  if reserved_words.has(name) { fail input.error("a method can't be called {name}") }
  input.expect_token("(")
  parameters = parse_arguments(edit input)
  results: List<Text> = if input.eat_token("->") { parse_names(edit input) } else { [] }
  caption = parse_caption(edit input)
  input.expect_token("\{")

  var seen = Set<Text>()
  for label in parameters + results {
    if seen.has(label) {
      fail input.error("the label {label} appears twice in {name}'s first line")
    }

    seen.add(label)
  }

  Method { location, name, parameters, results, caption }
}

fn parse_statement(edit input: Scanner, location: Location) -> Statement {
  role: Role = if eat_keyword(edit input, "keep") {
    :kept
  } else if eat_keyword(edit input, "helper") {
    :helper
  } else {
    :unstated
  }

  var names = parse_names(edit input), verb = ""
  if input.eat_token("=") {
    verb = parse_name(edit input)
  } else if names.size == 1 {
    verb = names.remove(0)
  } else {
    fail input.error("expected `=` after the labels")
  }

  input.expect_token("(")
  operation = parse_operation(edit input, verb)
  Statement { location, role, names, operation, caption: parse_caption(edit input) }
}

fn parse_operation(edit input: Scanner, verb: Str) -> Operation {
  if verb == "point" { return parse_point(edit input) }

  arguments = parse_arguments(edit input)
  if Extent.from_name(verb) is some(extent) {
    [start, end] = arguments else fail input.error("a {verb} needs two points")
    return :straight(extent, start, end)
  }

  match (verb, arguments[..]) {
    ("circle", [center]) => :circle(center, parse_width(edit input))
    ("circle", [center, through]) => :circle(center, :between(center, through))
    ("circle", [center, from, to]) => :circle(center, :between(from, to))
    ("circle", _) =>
      fail input.error("a circle needs its center, and one or two points for its radius")
    ("intersect", [first, second]) => :intersect(first, second, parse_choice(edit input))
    ("intersect", _) => fail input.error("intersect needs two shapes")
    else => :call(verb, arguments)
  }
}

fn parse_point(edit input: Scanner) -> Operation {
  var ahead = copy input
  shape = eat_word(edit ahead)
  if not shape.is_empty() and ahead.eat_token(")") {
    input = ahead
    if not eat_keyword(edit input, "at") {
      fail input.error("a point on a shape needs a place. Follow it with `at` and a number")
    }

    return :point_on(shape, parse_number(edit input).value)
  }

  x = parse_number(edit input)
  input.expect_token(",")
  y = parse_number(edit input)
  input.expect_token(")")
  :point(Coordinates { point: vec2(x.value, y.value), written: (x.written, y.written) })
}

// Reads the words after `circle(O)`.
fn parse_width(edit input: Scanner) -> Width {
  if eat_phrase(edit input, "over half") {
    needs = "`over half` needs 2 points"
    return :over_half(parse_label(edit input, needs), parse_label(edit input, needs))
  }

  if eat_phrase(edit input, "short of") {
    first = parse_label(edit input, "`short of` needs 1 or 2 points")
    second = eat_word(edit input)
    return :short_of(first, if second.is_empty() { none } else { some(second) })
  }

  if eat_keyword(edit input, "across") {
    return :across(parse_label(edit input, "`across` needs a line, a ray or a segment"))
  }

  if eat_keyword(edit input, "like") {
    return :like(parse_label(edit input, "`like` needs a circle"))
  }

  ways = "over half P Q, short of P, across s, like c"
  fail input.error("a circle needs a width. Follow it with one of: {ways}")
}

fn parse_choice(edit input: Scanner) -> Choice<Text>? {
  for rule in Rule.all {
    if eat_phrase(edit input, rule.words) {
      needs = "`{rule.words}` needs {rule.point_count.with_noun("point", "points")}"
      var points = List<Text>()
      while points.size < rule.point_count { points.push(parse_label(edit input, needs)) }

      return Choice { rule, points }
    }
  }

  none
}

// Reads up to and including the closing parenthesis.
fn parse_arguments(edit input: Scanner) -> List<Text> {
  if input.eat_token(")") { return [] }
  names = parse_names(edit input)
  input.expect_token(")")
  names
}

fn parse_names(edit input: Scanner) -> List<Text> {
  var names: List<Text> = [parse_name(edit input)]
  while input.eat_token(",") { names.push(parse_name(edit input)) }
  names
}

fn parse_name(edit input: Scanner) -> Text {
  parse_label(edit input, "expected a name, which begins with a letter")
}

fn parse_label(edit input: Scanner, if_missing: Str) -> Text {
  name = eat_word(edit input)
  if name.is_empty() { fail input.error(if_missing) }
  name
}

// Returns an empty text if no word comes next.
fn eat_word(edit input: Scanner) -> Text {
  _ = input.skip_to_token()
  if not (input.peek() is some(first) and unicode.is_letter(first)) { return "" }
  input.eat_chars_while(c => unicode.is_letter(c) or c is '0'..='9' | '_' | '\'')
}

fn eat_keyword(edit input: Scanner, keyword: Str) -> Bool {
  var ahead = copy input
  if eat_word(edit ahead) != keyword { return false }
  input = ahead
  true
}

fn eat_phrase(edit input: Scanner, phrase: Str) -> Bool {
  var ahead = copy input
  if not phrase.words().all(word => eat_keyword(edit ahead, word)) { return false }
  input = ahead
  true
}

data Number { value: F64, written: Text }

fn parse_number(edit input: Scanner) -> Number {
  _ = input.skip_to_token()
  start = input.offset()
  _ = input.eat("-")
  input.skip_while(digits)
  if input.eat(".") { input.skip_while(digits) }
  written = input.text_since(start)
  if written.find_in(digits) is none { fail input.error("expected a number, such as -2.5") }
  value = written.to_float() else fail input.error("this number is too large")
  Number { value, written }
}

fn parse_caption(edit input: Scanner) -> Template? {
  if input.skip_to_token() != '"' { return none }
  text = parse_quoted(edit input)
  var pieces = List<Piece>()
  for at, part in text.split('{').list() {
    if at == 0 {
      pieces.push(:words(part))
    } else {
      (label, some(words)) =
        part.cut('}') else fail input.error("a `\{` in the caption isn't closed")
      pieces.extend([Piece.label(label.trim()), Piece.words(words)])
    }
  }

  pieces
}

fn parse_quoted(edit input: Scanner) -> Text {
  if not input.eat_token("\"") { fail input.error("expected words in double quotes") }
  words: Text = input.eat_until('"')
  if not input.eat("\"") { fail input.error("the closing quote is missing") }
  words
}
