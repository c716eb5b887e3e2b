import ./figure { construct }
import ./geometry { coincide }
import ./helpers { complaint, plan_of }

test "a given point that's too far is refused at its own line, even in a method or after a stop" {
  too_far = "is too far from (0, 0), at more than a million times the spread of the given points"
  expect complaint("A = point(0, -1000000); line(A, A); B = point(0, -1000001)") == "3: B {too_far}"
  expect complaint("f(); B = point(3000001, 0); method f() \{; A = point(3000000, 0); }")
    == "4: A₁ {too_far} (in f, used at f:1)"

  (tiny, huge) = ("0.{"0".repeat(290)}", "0".repeat(300))
  expect complaint("A = point({tiny}10000000, 0); B = point({tiny}10000001, 0)") == "1: A {too_far}"
  expect complaint("A = point(10000000{huge}, 0); B = point(10000001{huge}, 0)") == "1: A {too_far}"
}

test "given points that are all at one place can be anywhere, however they're written" {
  far = "1{"0".repeat(each(9, 30))}"
  others = each("", "B = point({far}, 0)", "B = point(00{far}.00, -0.0)")
  expect complaint("A = point({far}, 0); {others}") == "accepted"
  expect complaint("A = point({far}, 0); B = point({far}.000000000001, 0)").contains("too far")
}

test "the size of the coordinates doesn't matter" {
  size = each("1", "0.{"0".repeat(300)}1", "1{"7".repeat(308)}")
  text = "A = point(-{size}, 0); B = point({size}, 0); c = circle(A, B); d = circle(B, A)"
  figure = construct(plan_of("{text}; C = intersect(c, d) upper"))
  expect figure.stop is none and coincide(figure.point(4), vec2(0.5, 0.75.sqrt()))
}

type Digits = Int where -999 <= it <= 999
type Power = Int where 0 <= it <= 15
type Stride = Int where 1 <= it <= 9

// Writes a whole number with its decimal point moved to the left, so that it's exact.
fn decimal(number: Int, places: Int) -> Text {
  digits = number.abs().zero_pad(places + 2)
  point = digits.size - places - 1
  "{if number < 0 { "-" } else { "" }}{digits[..point]}.{digits[point..]}"
}

// A, B and C are evenly spaced along a line, so the circles about A and C touch at B.
test "a touch is a touch wherever it's drawn, or else its numbers are refused" (
  x: Digits,
  y: Digits,
  stride: Stride,
  places: Power,
) {
  power = 10.pow(each(0..16))
  given = ["A", "B", "C"].map(name => {
    along = stride * Int(name[0] - 'A')
    "{name} = point({decimal(x * power + 3 * along, places)}, {decimal(y * power + 4 * along, places)})"
  })

  circles = each("c = circle(A, B); d = circle(C, A, B)", "c = circle(A, B, C); d = circle(C, B)")
  spreads_away = F64(x * power).hypot(F64(y * power)) / F64(8 * stride)
  plan = plan_of("{given.join("; ")}; {circles}; P = intersect(c, d)") catch mistake {
    expect spreads_away > 0.99e6 and mistake.message.contains("too far from (0, 0)")
    return
  }

  figure = construct(plan)
  expect figure.stop is none and coincide(figure.point(5), figure.point(1))
  expect spreads_away < 1.01e6
}
