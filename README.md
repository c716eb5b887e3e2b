# Compass and Straightedge Performance

`compass` turns a written construction into a captioned SVG animation, in which a compass and a ruler
do each step. It expands your methods into basic steps, draws only the useful parts of each arc, and
fades helper marks after their last use. The SVG plays in a browser, even inside an `<img>`, and a
viewer that can't animate shows the finished picture.

    stet release -o out/compass

    out/compass examples/bisect-angle.geo -o angle.svg
    out/compass examples/pentagon.geo --methods examples/methods.geo --speed 1.5 --once -o pentagon.svg
    out/compass examples/circumcircle.geo --methods examples/methods.geo --steps
    out/compass examples/no-triangle.geo -o stopped.svg

Without `-o` it prints, and a FILE of `-` is standard input. `--methods` reads a file of shared
methods, `--steps` lists the numbered steps as text, and `--once` stops the animation from repeating.

The last example stops, with `stopped at step 8: circle c and circle d don't meet`, and its animation
ends on those two circles. The exit code is 1 for a stop or a mistake in the text, 2 for a bad option
or a file that can't be read, and 3 if the output couldn't be written.

## Writing a construction

```
title "The middle of a segment"

method bisector(A, B) -> l "Bisect {A}{B}" {
  c = circle(A, B)
  d = circle(B, A)
  P, Q = intersect(c, d)
  l = line(P, Q)
}

A = point(0, 0)      # y runs upward, and any scale will do
B = point(4, 1)
s = segment(A, B)
helper l = bisector(A, B)
M = intersect(l, s) "{M} is halfway from {A} to {B}."
```

| Step | What it makes |
|-|-|
| `A = point(x, y)` | A given point |
| `line(A, B)`, `ray(A, B)`, `segment(A, B)` | A straight shape. A ray or a segment meets others only where it runs |
| `circle(O, P)` | The circle about O through P |
| `circle(O, A, B)` | The circle about O whose radius is AB |
| `P = intersect(a, b)` | A point where two shapes meet |
| `P, Q = intersect(a, b)` | Both such points |
| `X, Y = name(A, b)` | The results of a method, which can take points and shapes, and use other methods |

A label is a letter followed by letters, digits, `_` or `'`. Shapes and a method's results may go
without one. Points that are named inside a method are shown as P₁, P₂ and so on.

**Which intersection.** If the shapes meet twice, and one of the two is already a point on either
shape, the other is meant. Otherwise follow the step with `upper`, `lower`, `leftmost`, `rightmost`,
`nearest A`, `farthest from A`, `other than A`, `left of A B` or `right of A B`. The last two look from
A toward B. If both points fit, or neither does, the construction stops.

**Helpers.** A method's named marks are helpers, apart from its results, and so is any circle that a
point is taken from. Helpers fade, and their circles are trimmed to arcs. Begin a line with `keep` or
`helper` to decide for yourself.

**Captions.** Each step gets a caption, and each method a heading. To write your own, end the line with
it in double quotes, with labels in braces.

## What's proved, and what's tested

Proved, for every construction:
- Once methods are expanded, each step works only from points and shapes that earlier steps made.
- No two objects have the same label. That a name in the text leads to the right object is only tested.
- The arcs that are planned for a circle include the angle of every intersection taken from it. Working
  out that angle, and turning the arcs into strokes, are only tested.
- The construction never gets past a step whose shapes were found not to meet, and a miss is blamed on
  that step. Finding where shapes meet is done in floating point, and is only tested, as is the wording
  of the message.
- The step that's recorded as an object's last use is never before one that works from it. That a
  helper fades just then is only tested.

Only tested: reading the text, choosing between two intersections, drawing no more of an arc than is
needed, the captions, the places of labels, and the instruments' moves. Generated constructions check
that ink stays on the page and at an instrument's tip, and Chromium plays two animations to check the
tips on the screen.
