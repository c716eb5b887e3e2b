# Compass and Straightedge Performance

`compass` turns a written construction into a captioned SVG animation, in which a compass and a ruler
do each step. It expands your methods into basic steps, draws only the useful parts of each arc, and
fades helper marks after their last use. The SVG plays in a browser, even inside an `<img>`, and a
viewer that can't animate shows the picture as it ends.

    stet release -o out/compass

    out/compass examples/bisect-angle.geo -o angle.svg
    out/compass examples/pentagon.geo --methods examples/methods.geo --speed 1.5 --once -o pentagon.svg
    out/compass examples/circumcircle.geo --methods examples/methods.geo --steps
    out/compass examples/circumcircle.geo --methods examples/textbook-methods.geo -o textbook.svg
    out/compass examples/pentagon.geo --methods examples/methods.geo --from 12 --to 18 -o slide.svg
    out/compass examples/no-triangle.geo -o stopped.svg

Without `-o` it prints, and a FILE of `-` is standard input. `--methods` reads a file of shared
methods, `--steps` lists the numbered steps as text, and `--once` stops the animation from repeating.

The last example stops, with `stopped at step 8: circle c and circle d don't meet`, and its animation
ends on those two circles. The exit code is 1 for a stop or a mistake in the text, 2 for a bad option
or a file that can't be read, and 3 if the output couldn't be written.

## Playing just some of the steps

`--from N` and `--to N` make a clip of those steps, both included, by the numbers in the captions. If
one is left out, it's the first step or the last. With `--steps`, just those steps are listed, under
every heading that they're in. A number past the last step is a bad option.

A clip opens on the figure so far: the kept marks of earlier steps, and any helper that's still to be
used. Other helpers are left out. The page, the marks, the labels and the captions are those of the
whole animation, so slides line up. A clip that ends before the last step rests on its picture, with
words such as "To be continued at step 19."

A construction that stops gives its message and exit code whichever steps are chosen. A clip shows the
stop only if that step is in it, and if all of its steps come after the stop, nothing is written.

## Writing a construction

```
title "The middle of a segment"

method bisector(A, B) -> l "Bisect {A}{B}" {
  c = circle(A, B)
  d = circle(B, A)
  P, Q = intersect(c, d)
  l = line(P, Q)
}

A = point(0, 0)      # y runs upward, and any scale will do
B = point(4, 1)
s = segment(A, B)
helper l = bisector(A, B)
M = intersect(l, s) "{M} is halfway from {A} to {B}."
```

| Step | What it makes |
|-|-|
| `A = point(x, y)` | A given point |
| `line(A, B)`, `ray(A, B)`, `segment(A, B)` | A straight shape. A ray or a segment meets others only where it runs |
| `circle(O, P)` | The circle about O through P |
| `circle(O, A, B)` | The circle about O whose radius is AB |
| `circle(O) over half A B` | A circle about O that's wider than half of AB. Its radius is two thirds of AB |
| `circle(O) short of A B` | A circle about O that reaches halfway to the nearer point. B is optional |
| `circle(O) across s` | A circle about O that crosses the straight shape s twice |
| `circle(O) like c` | The circle about O that's as wide as circle c |
| `P = point(s) at 0.3` | The point that's that fraction of the way from a straight shape's first point to its second. On a circle, the number is degrees counterclockwise from the rightmost point |
| `P = intersect(a, b)` | A point where two shapes meet |
| `P, Q = intersect(a, b)` | Both such points |
| `X, Y = name(A, b)` | The results of a method, which can take points and shapes, and use other methods |

A label is a letter followed by letters, digits, `_` or `'`. It can't hold combining marks, which
rules out most Hindi and Thai words, and an accent that's typed apart from its letter. Shapes and a
method's results may go without a label. Points that are named inside a method are shown as P₁, P₂ and
so on. Words such as `like` and `at` can be labels too.

**Across.** The circle crosses s equally far on each side of the foot of the perpendicular from O, and O
may lie on s. That distance is three quarters of O's distance from the foot, or a fifth of the distance
between the two points that drew s, if that's more. On a ray or a segment, it's at most three quarters
of the way from the foot to any end. If that gives no circle that meets s twice, the construction stops.

**Any point.** The fraction may be below 0 or above 1, but past the end of a ray or a segment, the
construction stops. The point counts as taken from its shape, just as an intersection does.

**Shared methods.** examples/methods.geo has bisectors, midpoints, perpendiculars, parallels and
triangles. examples/textbook-methods.geo has the same names and parameters, done the textbook way, and
also `copy_angle`. A lesson can use either. Their lines and rays lie in the same places and point the
same way, but are drawn through different working points, so `at` and `across` give different results
on them.

**Which intersection.** If the shapes meet twice, and one of the two is already a point on either
shape, the other is meant. Otherwise follow the step with `upper`, `lower`, `leftmost`, `rightmost`,
`nearest A`, `farthest from A`, `other than A`, `left of A B` or `right of A B`. The last two look from
A toward B. If both points fit, or neither does, the construction stops.

Your own points always count as already on a shape, even when they've faded. A method's points count
while it runs, and after that only its results do. That goes for `keep` points too, and at every depth.

**Helpers.** A method's named marks are helpers, apart from its results, and so is any circle that a
point is taken from. Helpers fade, and their circles are trimmed to arcs. Begin a line with `keep` or
`helper` to decide for yourself. On the line that makes a method's result, the word holds for that
result unless the caller writes one too. It also holds when outer methods pass the result on as their
own, and the outermost word wins. A result that's just a named working mark of an outer method is a
helper, unless that method keeps it.

**Captions.** Each step gets a caption, and each method a heading. To write your own, end the line with
it in double quotes, with labels in braces. A helper stays while a caption or a heading names it.

**The compass.** To copy a circle, it's set with its needle on that circle's center and its pencil on
the circle's ink, so both stay until then. For `over half`, `short of` and `across`, it opens with its
needle on O, and measures nothing.

It keeps its width, and the caption says so, just when the steps make that equal to the last circle's:
- both widths are between the same two points, or
- one is copied from the other by `like`, or
- one runs from a circle's center to a point taken from that circle, and the other is that circle's.

These carry through any chain. Any other match is chance, even between given points, so the width is
taken afresh. Each `over half`, `short of` and `across` is a new choice.

While the compass is being set to a width or is drawing an arc, its hinge stays in the picture if
holding it one way up or the other allows that. It turns over between strokes, and never during one.
Where neither way fits, as with a whole circle near the edge or a very wide compass that opens from
closed, the hinge leaves the picture. The figure isn't shrunk or moved to make room.

## Limits

- A given point that's more than about a million times the given points' spread from (0, 0) is a
  mistake in the text, since rounding there could spoil a touch. Move the figure nearer to (0, 0). This
  doesn't apply if the given points are all at one place.
- More than 100,000 steps, or more than 100,000 uses of methods, once they're expanded, is a mistake in
  the text, whichever steps are chosen.
- Don't paste the SVG into a page's own markup, where its styles would change the rest of the page. Show
  it with an `<img>`.
- Right-to-left captions, such as Hebrew or Arabic, aren't supported. Nor are such titles and headings.
- Bisecting a straight angle stops the construction, with either file of methods. Use
  `raise_perpendicular` there.

## What's proved, and what's tested

The command reads the text, expands its methods into basic steps, plans each step's marks and times,
and writes the SVG. The proofs cover the middle of that: from the basic steps to the planned marks and
times. These rules are proved for every construction that it gets through without crashing:
- **Order.** Each step works only from points and shapes that earlier steps made, and those are
  finished before it starts. This relies on time never running backward as an instrument moves, which
  is checked on every call.
- **Labels.** No two objects have the same label. Letters from different alphabets count as different,
  even if they look alike. Shapes with no label can share a description, such as "the circle about A".
- **Length.** There are at most 100,000 steps and 100,000 uses of methods. That a longer construction
  is refused quickly, and in the right words, is only tested.
- **What a step makes.** A line, a circle or a point marked by `at` comes from the objects that its
  step names. An intersection is the one meeting point that fits the step's rule, and a tie is never
  broken. With no rule, it's the only meeting point, or the only one that isn't on either shape
  already, except that `P, Q =` gives P the first. "On a shape" means that the point was taken from it
  or used to draw it, and not that it happens to lie there. A circle whose width was chosen or copied
  has only the points that were taken from it. A method's working points count only for the steps
  inside it. Finding which method a point is a working point of is only tested.
- **Widths.** `over half` gives two thirds of AB, and `short of` half the distance to the nearer point.
  Even after rounding, the first is more than half of AB and the second is short of each point, for
  any distance up to 10⁵⁰ times the given points' spread. `like` gives exactly its circle's radius.
  That an `across` circle meets its shape twice is checked on every call.
- **Kept widths.** Where a width is kept, it equals the last circle's for every student who has done
  the steps so far, whatever given points, widths and other points they chose.
- **Stops.** The construction stops at the first step that can't be done, at no other, and for that
  step's real reason, such as shapes that don't meet or a point past the end of a segment. For
  `across`, "can't be done" means just that the one width that it tries doesn't cross twice. Choosing
  that width is only tested, and very near an end it can fail where another would do.
- **Arcs.** The arcs that are planned for a circle include the angle of every point that's marked on it,
  by an intersection or by `at`.
- **Copying.** A circle that's copied and its center are both finished before the step starts, and
  neither fades until it ends.
- **Fading.** Only helpers fade. Each starts to fade just as its last use ends, and is gone within a
  second at normal speed. It stays if the construction stops or the clip ends first. A step uses a mark
  by working from it, by naming it in the teacher's caption, or by being under a heading that names it,
  at any depth of methods. Using a shape with no label also uses the points that it's called by.
  Finding what a caption or a heading names, and which method a step is in, is only tested.
- **Clips.** A clip has just the steps from `--from` to `--to`, and a number past the last step is
  refused. It opens after the earlier steps are over, and before any of its own is under way. Its marks
  are those of its own steps, the earlier kept ones, and the earlier helpers that are still to be used,
  even if that use comes after the clip or after a stop. It has no others.

The proofs don't cover reading the text, expanding methods or writing the SVG, and they trust the
arithmetic that says where things lie. So these are only tested:
- Reading the text, that a name leads to the right object, and which marks a method or `keep` and
  `helper` make helpers. Generated constructions have nested and repeated methods, captions, headings
  and every way to choose a point or a width, and their steps are compared with a model's.
- Scaling the given points, where shapes meet and in what order, where a point marked by `at` lies,
  distances, sides and angles, how close counts as the same place, and how far is too far to draw
  or to be given.
- The SVG. Tests read it back and play it, for generated constructions. They check that dots, lines and
  arcs are where their steps say, that a trimmed arc crosses each of its points and stays near them,
  that marks come and go with the right steps, that no heading or caption names a faded mark, and
  that ink is at an instrument's tip. Chromium also plays three animations, to check the tips on the
  screen.
- That a viewer that can't animate shows the ink that the animation ends on. librsvg draws some whole
  animations, clips and stops, to check that their ink is solid.
- A clip's SVG and listing. For generated constructions, they're compared with the whole one's: the
  size of the page, each mark's place and label, when it comes and goes, the captions and headings, and
  how the compass is held. Chromium plays one clip too. That choosing every step changes nothing is
  tested on two constructions, one of which stops.
- That the hinge is in view whenever either way up allows it, and that the compass doesn't turn over
  during a stroke. This is played from the SVG too, and so is where the needle and the pencil are as a
  width is set, such as on the ink of a circle that's copied.
- That the methods of both files do what they say.
- That the middle of a label is nearer to its own mark than to any other dot, and that of a shape's
  label than to any other shape, or else that it has a pointer.
- That all of a title, a heading or a caption is on the page. Chromium measures Latin, Greek and
  Cyrillic text in Liberation Serif and DejaVu Serif, and a wider font could still be cut off.
- The wording of captions and messages, and the instruments' moves between strokes.
- That the compass keeps its width whenever the steps allow it, and that the captions and its movement
  agree on that. Generated constructions are also redone as by a student who chose differently.

Labels avoid ink and each other where they can, but in a crowd they may overlap.
