# Compass and Straightedge Performance

`compass` is for geometry teachers, whose students follow a construction better when they can watch the
tools. You write the steps in a text file, and it makes a captioned SVG animation in which a compass
and a ruler do each one. It expands your methods into basic steps, draws only the useful parts of each
arc, and fades helper marks after their last use.

## A first lesson

This is examples/midpoint.geo. It defines a method that bisects a segment, and then uses it.

```
title "The middle of a segment"

method bisector(A, B) -> l "Bisect {A}{B}" {
  c = circle(A, B)
  d = circle(B, A)
  P, Q = intersect(c, d)
  l = line(P, Q)
}

A = point(0, 0)      # y runs upward, and any scale will do
B = point(4, 1)
s = segment(A, B)
helper l = bisector(A, B)
M = intersect(l, s) "{M} is halfway from {A} to {B}."
```

Build the command, and ask it for the lesson's steps:

```
stet release -o out/compass
out/compass examples/midpoint.geo --steps
```

The second command prints this:

```
1. Start with point A.
2. Start with point B.
3. Draw segment s from A to B.
Bisect AB
  4. Put the needle on A, open the compass to B and draw 2 arcs.
  5. Keep the width BA, put the needle on B and draw 2 arcs.
  6. Mark P₁ where the circles about A and B meet.
  7. Mark Q₁ where the circles about A and B meet, other than P₁.
  8. Draw line l through P₁ and Q₁.
9. M is halfway from A to B.
```

To make the animation, leave out `--steps` and name a file to save:

```
out/compass examples/midpoint.geo -o midpoint.svg
```

Open midpoint.svg in a browser to watch those nine steps. The arcs, the line and its two points fade,
which leaves the segment and M. The SVG also plays inside an `<img>`, and a viewer that can't animate
shows the picture as it ends. There are more lessons in examples/.

## Writing a construction

Write each of these on a line of its own. A `#` begins a comment. Steps are numbered after methods are
expanded, so the number in a message is the one in the caption.

| Step | What it makes |
|-|-|
| `A = point(x, y)` | A given point |
| `line(A, B)`, `ray(A, B)`, `segment(A, B)` | A straight shape. A ray or a segment meets others only where it runs |
| `circle(O, P)` | The circle about O through P |
| `circle(O, A, B)` | The circle about O whose radius is AB |
| `circle(O) over half A B` | A circle about O that's wider than half of AB. Its radius is two thirds of AB |
| `circle(O) short of A B` | A circle about O that reaches halfway to the nearer point. B is optional |
| `circle(O) across s` | A circle about O that crosses the straight shape s twice |
| `circle(O) like c` | The circle about O that's as wide as circle c |
| `P = point(s) at 0.3` | The point that's that fraction of the way from a straight shape's first point to its second. On a circle, the number is degrees counterclockwise from the rightmost point |
| `P = intersect(a, b)` | A point where two shapes meet |
| `P, Q = intersect(a, b)` | Both such points |
| `X, Y = name(A, b)` | The results of a method, which can take points and shapes, and use other methods |

**Labels.** A label is a letter followed by letters, digits, `_` or `'`. It can't hold combining marks,
which rules out most Hindi and Thai words, and an accent that's typed apart from its letter. Letters
that only look alike, such as a Latin A and a Cyrillic А, are different labels. Words such as `like` and
`at` can be labels too. Shapes and a method's results may go without a label. Points that are named
inside a method are shown as P₁, P₂ and so on.

**Captions.** Each step gets a caption, and each method a heading. To write your own, end the line with
it in double quotes, with labels in braces.

**Which intersection.** If the shapes meet twice, and one of the two is already a point on either
shape, the other is meant. Otherwise follow the step with `upper`, `lower`, `leftmost`, `rightmost`,
`nearest A`, `farthest from A`, `other than A`, `left of A B` or `right of A B`. The last two look from
A toward B. If both points fit, or neither does, the construction stops.

A point is "already on" a shape if it was taken from it, or is one of the two that gave its direction or
its radius, and not if it just happens to lie there. So a circle whose width was chosen or copied has
only the points that were taken from it. Your own points always count, even when they've faded. A
method's points count while it runs, and after that only its results do. That goes for `keep` points
too, and at every depth.

**Helpers.** A method's named marks are helpers, apart from its results, and so is any circle that a
point is taken from. Helpers fade, and their circles are trimmed to arcs. Begin a line with `keep` or
`helper` to decide for yourself. On the line that makes a method's result, the word holds for that
result unless the caller writes one too. It also holds when outer methods pass the result on as their
own, and the outermost word wins. A result that's just a named working mark of an outer method is a
helper, unless that method keeps it.

A helper fades after its last use, unless the construction stops or the clip ends first. A step uses a
mark by working from it, by naming it in your caption, or by being under a heading that names it, at
any depth of methods. A shape with no label is called by its points, so using it uses them too.

**Across.** The circle crosses s equally far on each side of the foot of the perpendicular from O, and O
may lie on s. That distance is three quarters of O's distance from the foot, or a fifth of the distance
between the two points that drew s, if that's more. On a ray or a segment, it's at most three quarters
of the way from the foot to any end. If that gives no circle that meets s twice, the construction stops.
Very near an end, that can happen where another width would do.

**Any point.** The fraction may be below 0 or above 1, but past the end of a ray or a segment, the
construction stops. The point counts as taken from its shape, just as an intersection does.

**The compass.** To copy a circle, it's set with its needle on that circle's center and its pencil on
the circle's ink, so both stay until then. For `over half`, `short of` and `across`, it opens with its
needle on O, and measures nothing.

It keeps its width, and the caption says so, just when the steps make that equal to the last circle's:
- both widths are between the same two points, or
- one is copied from the other by `like`, or
- one runs from a circle's center to a point taken from that circle, and the other is that circle's.

These carry through any chain. Any other match is chance, even between given points, so the width is
taken afresh. Each `over half`, `short of` and `across` is a new choice.

While the compass is being set to a width or is drawing an arc, its hinge stays in the picture if
holding it one way up or the other allows that. It turns over between strokes, and never during one.
Where neither way fits, as with a whole circle near the edge or a very wide compass that opens from
closed, the hinge leaves the picture. The figure isn't shrunk or moved to make room.

**Shared methods.** examples/methods.geo has bisectors, midpoints, perpendiculars, parallels and
triangles. examples/textbook-methods.geo has the same names and parameters, done the textbook way, and
also `copy_angle`. A lesson can use either. Their lines and rays lie in the same places and point the
same way, but are drawn through different working points, so `at` and `across` give different results
on them.

## Running the command

The command is `compass FILE`, with any of these options. A FILE of `-` is standard input.

| Option | What it does |
|-|-|
| `-o FILE` | Saves the output. Without this, it's printed |
| `--steps` | Lists the numbered steps as text, in place of the animation |
| `--methods FILE` | Reads a file of shared methods |
| `--speed N` | Plays N times as fast, from 0.01 to 100 |
| `--once` | Stops the animation from repeating |
| `--from N`, `--to N` | Makes a clip of just those steps |

```
out/compass examples/circumcircle.geo --methods examples/textbook-methods.geo -o textbook.svg
out/compass examples/pentagon.geo --methods examples/methods.geo --speed 1.5 --once -o pentagon.svg
out/compass examples/pentagon.geo --methods examples/methods.geo --from 12 --to 18 -o slide.svg
out/compass examples/no-triangle.geo -o stopped.svg
```

**Stops and exit codes.** A step that can't be done stops the construction, and the animation ends
there. The last example says `stopped at step 8: circle c and circle d don't meet`, and ends on those
two circles. The exit code is 1 for a stop or a mistake in the text, 2 for a bad option or a file that
can't be read, and 3 if the output couldn't be written.

**Clips.** `--from` and `--to` go by the numbers in the captions, and both steps are included. If one is
left out, it's the first step or the last. With `--steps`, just those steps are listed, under every
heading that they're in. A number past the last step is a bad option.

A clip opens on the figure so far: the kept marks of earlier steps, and any helper that's still to be
used. Other helpers are left out. The page, the marks, the labels and the captions are those of the
whole animation, so slides line up. A clip that ends before the last step rests on its picture, with
words such as "To be continued at step 19."

A construction that stops gives its message and exit code whichever steps are chosen. A clip shows the
stop only if that step is in it, and if all of its steps come after the stop, nothing is written.

## Limits

- The given points' spread is how far any of them is from the first, across or up. A given point that's
  more than about a million times that from (0, 0) is a mistake in the text, since rounding there could
  spoil a touch. Move the figure nearer to (0, 0). This doesn't apply if they're all at one place.
- More than 100,000 steps, or more than 100,000 uses of methods, once they're expanded, is a mistake in
  the text, whichever steps are chosen.
- Don't paste the SVG into a page's own markup, where its styles would change the rest of the page. Show
  it with an `<img>`.
- Right-to-left captions, such as Hebrew or Arabic, aren't supported. Nor are such titles and headings.
- Bisecting a straight angle stops the construction, with either file of methods. Use
  `raise_perpendicular` there.
- Labels avoid ink and each other where they can, but in a crowd they may overlap.
- Shapes with no label can share a description, such as "the circle about A".

## What's proved

The proofs start from the basic steps, once your text has been read and its methods expanded. They end
at the planned marks and times, before the SVG is written. They trust the arithmetic that says where
things lie, and they hold for every construction that the command gets through without crashing.

- A step works only from objects that earlier steps made, and those are finished before it starts.
- No two objects have the same label, and there are at most 100,000 steps and 100,000 uses of methods.
- Each step makes what it asks for, from the objects that it names. An intersection is the one meeting
  point that the rules above pick, and a tie is never broken. `P, Q =` with no rule gives P the first.
- The construction stops at the first step that can't be done, at no other, and for the real reason.
  For `across`, that means just that the one width that it tries doesn't cross twice.
- `over half`, `short of` and `like` give the widths in the table. Rounding never spoils "more than
  half" or "short of", for any distance up to 10⁵⁰ times the given points' spread.
- A width that's kept is right for every student, whatever points and widths they chose.
- A circle's planned arcs include the angle of every point that's marked on it.
- Only helpers fade, and never while they're still to be used, as a copied circle and its center are.
  Each starts to fade as its last use ends, if that step is played, and takes at most a second at
  normal speed.
- A clip has just the chosen steps, and a number past the last is refused. It opens between two steps,
  on just the earlier marks that are kept or still to be used.

Two more rules are checked on every call: an `across` circle meets its shape twice, and time never runs
backward as an instrument moves. The proofs about times rely on the second.

## What's only tested

- Reading the text and expanding its methods are only tested, partly against a model. That includes
  which object a name means, what a caption or a heading names, which method a step or a working point
  belongs to, which marks a method or a word makes helpers, and refusing a long construction quickly.
- The arithmetic is only tested. That covers scaling, distances, sides and angles, where shapes meet
  and in what order, where `at` lies, the width for `across`, and what counts as too close or too far.
- The SVG is only tested, by reading it back and playing it for generated constructions. Those tests
  check each mark's place and timing, the labels, the instruments' tips and the hinge. They also check
  that no caption names a faded mark, and that a clip matches the whole animation.
- That a width is kept whenever the steps allow it is only tested. So is that the captions and the
  compass both follow that choice.
- The wording, the listing, the instruments' moves and the two files of methods are only tested.
- Chromium plays a few animations and a clip, and librsvg draws some stills. Chromium also checks that
  Latin, Greek and Cyrillic text fits the page in two fonts, though a wider font could be cut off.
