# Notes

## Open questions about the spec
None.

## Rules that must always hold
1. No step uses a point, a line or a circle before it has been constructed.
2. Every label names exactly one object, however often a method is used. On the page, it's nearer to
   that object than to any other dot that's showing, and a shape's label is nearer to it than to any
   other shape. Otherwise it has a pointer to it.
3. A trimmed arc still includes every point that's later marked on it, by an intersection or by `at`.
4. Shapes that fail to meet stop the construction at that numbered step, and nothing after it is drawn.
5. The command never guesses between two intersections that fit the step equally well.
6. A helper mark stays until its last use, and then fades. No heading or caption names a mark that has
   faded, or that a clip has left out.
7. Ink appears only at the tip of an instrument, and the compass keeps its width while it draws.
8. While the compass is set to a width or draws an arc, the middle of its hinge is in the picture,
   whenever either way up allows that. It never turns over during a stroke.
9. A chosen width is what its caption says: more than half of AB, short of each point that's named, or
   wide enough to cross the shape twice. A copied width is that of the circle that's copied.
10. The compass never takes a width from a mark that isn't on the page. For `like`, its needle is on
    the circle's center and its pencil on ink that the circle really has. For `over half`, `short of`
    and `across`, it opens with its needle on the new center, and measures nothing.
11. Each mark in a clip has the place and the label that it has in the whole animation.
12. Choosing every step gives the same output as giving neither `--from` nor `--to`.
13. "Keep the width" is right for every student, whatever widths and points they chose.
14. After a method ends, its working points never decide which intersection is meant.
15. A still viewer shows the ink that the animation ends on.

## Other rules that a user would notice

**Text and files**
- In every file, a line ends at an LF, a CR LF or a lone CR, and each counts as one line in messages.
- Braces that are empty or hold only spaces are a mistake.
- A method sees only its parameters and its own labels. It may be defined after it's used, can't use
  itself, and has its labels and braces checked only when it's used.
- A construction that's too long is reported at the teacher's own line that takes it past the limit,
  even if it would have stopped sooner.
- A mistake in the text writes nothing. A stop's output replaces an older file of the same name, unless
  all the chosen steps come after the stop.
- The output is never saved over an input file, even one that comes by `< FILE`. The command can't tell
  what's behind a pipe.

**Distances and stops**
- The given points' spread takes in those inside methods that are used, and those after a stop. They're
  all at one place only if their numbers are exactly equal. If several are too far from (0, 0), the
  message names the first.
- Lengths count as equal within about a billionth of that spread, so shapes that come that close touch
  at one point. The number after `at` is taken exactly, so 0 and 1 are on a segment and anything beyond
  them is off it. Degrees may be negative, or more than 360.
- The construction stops at shapes that overlap, and at an intersection or a point marked by `at` that's
  more than about a million times the spread away.
- It also stops at a line or a width whose two points are at the same place, and names them. For
  `short of`, they're the center and the nearer point. For `across`, it says that no width crosses twice.

**Points and helpers**
- `P, Q = intersect(…)` is two steps under one caption, which can name Q before Q appears. With no rule,
  P comes first along a straight shape, or is on the left looking from the first circle's center to the
  second's. If the shapes meet once, Q's step stops.
- A method's result counts as already on a shape even if the caller gives it no label, until the caller
  ends.
- `like` and `across` take no point from their shape, and `across` doesn't lengthen its ink, so a
  crossing that the lesson never marks may lie beyond it.
- A method's unnamed and `keep` marks stay, unless the call itself is a helper. An inner call's unnamed
  results are among those marks, but go by a `helper` on the line that makes them. A `helper` on the
  outer method's own result holds for that result alone, and doesn't make the inner call a helper.
- An automatic heading counts as a use of what it names, and one that the caller's caption replaces
  doesn't. `like` uses its circle's center even if the width is kept.
- A helper circle that gives no point is drawn whole, and so are shapes that stop the construction.

**The page and the listing**
- A shape that's named inside a method shows no label. A method's point skips a number that sounds like
  one of the teacher's labels, such as P₁ beside P1.
- Two labels may name points at the same place. Dots within 2 pixels can count as one spot, and shapes
  that run within about 4 pixels as one shape, so a label there may be nearer to either.
- A label with no room beside its mark is moved out and given a dotted pointer. That isn't ink, so no
  instrument draws it. It ends clear of other marks, unless its shape is crowded from end to end.
- The compass's way up is chosen for a whole stroke, or a whole setting of the width. If neither suits
  all of a setting, it's held so that the hinge ends in view, if it can.
- A long title, heading or caption is wrapped, and the page grows taller to hold it.
- In captions and headings, `--steps` shows a tab as a space, and just the other characters below U+0020
  as U+FFFD. The animation shows a form feed as a space.

**Clips**
- The last step, for `--from` and `--to`, is the last that's written, even if the construction stops
  sooner. A mistake in the text is reported before a number that's past it.
- A clip that ends just before a stop says that it's to be continued at that step. A clip of just that
  step shows the figure so far and the stop, and its listing is empty.
- A clip opens with no instrument in view, and its instruments are as large as the whole animation's. If
  a step keeps a width from before the clip, the compass arrives with that width.
