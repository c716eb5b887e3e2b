# Notes

## Open questions about the spec
None.

## Rules that must always hold
1. No step uses a point, a line or a circle before it has been constructed.
2. Every label names exactly one object, however often a method is used. On the page, it's nearer to
   that object than to any other dot that's showing, and a shape's label is nearer to it than to any
   other shape. Otherwise it has a pointer to it.
3. A trimmed arc still includes every point that's later marked on it, by an intersection or by `at`.
4. Shapes that fail to meet stop the construction at that numbered step, and nothing after it is drawn.
5. The command never guesses between two intersections that fit the step equally well.
6. A helper mark stays until its last use, and then fades. No heading or caption names a mark that has
   faded, or that a clip has left out.
7. Ink appears only at the tip of an instrument, and the compass keeps its width while it draws.
8. While the compass is set to a width or draws an arc, the middle of its hinge is in the picture,
   whenever either way up allows that. It never turns over during a stroke.
9. A chosen width is what its caption says: more than half of AB, short of each point that's named, or
   wide enough to cross the shape twice. A copied width is that of the circle that's copied.
10. The compass never takes a width from a mark that isn't on the page. For `like`, its needle is on
    the circle's center and its pencil on ink that the circle really has. For `over half`, `short of`
    and `across`, it opens with its needle on the new center, and measures nothing.
11. Each mark in a clip has the place and the label that it has in the whole animation.
12. Choosing every step gives the same output as giving neither `--from` nor `--to`.
13. "Keep the width" is right for every student, whatever widths and points they chose.
14. After a method ends, its working points never decide which intersection is meant.
15. A still viewer shows the ink that the animation ends on.

## Other rules that a user would notice
- The given points' spread is how far any of them is from the first, across or up. It takes in those
  inside methods that are used, and those after a stop.
- Of the given points that are too far from (0, 0), the message names the first. Points are all at one
  place only if their numbers are exactly equal.
- A construction that's too long is reported at the teacher's own line that takes it past the limit,
  even if it would have stopped sooner.
- Lengths count as equal within about a billionth of the given points' spread, so shapes that come that
  close touch at one point.
- An intersection or a point marked by `at` that's more than about a million times that spread away
  stops the construction, since rounding there could turn a touch into a miss.
- So do shapes that overlap, and a line or a radius whose two points are at the same place.
- So does a width of nothing from `over half` or `short of`, in the same words. They name A and B, or
  the center and the nearer point. From `across`, the words are that no width crosses twice.
- `across s` doesn't lengthen the ink of s, so a crossing that the lesson never marks may lie beyond it.
- The number after `at` is taken exactly, so 0 and 1 are on a segment and anything beyond them is off
  it. Degrees may be negative, or more than 360.
- A construction that stops still writes its animation up to that step, which replaces an older file
  of the same name. If all the chosen steps come after the stop, an older file is left as it is.
- Steps are numbered after methods are expanded, so a number in a message is the one in the caption.
- `P, Q = intersect(…)` is two steps. With no rule, P comes first along a straight shape, or is on the
  left looking from the first circle's center to the second's. If the shapes meet once, Q's step stops.
- Its caption is shown for both steps, so it can name Q before Q appears.
- A point is "already on" a shape if it was taken from it, or is one of the two that gave its direction
  or its radius. A method's result counts even if the caller gives it no label, until the caller ends.
- Copying a circle, or opening the compass across a line, takes no point from it.
- A step uses all that it names, and `like` also uses its circle's center, even if the width is kept.
- A width that isn't kept is set in the usual way, even if the compass has it already. So is each
  chosen width.
- Letters that only look alike, such as a Latin A and a Cyrillic А, are different labels.
- Two labels may name points that lie at the same place. Dots within 2 pixels can count as one spot,
  and then either's label may be nearer to the other.
- Where two shapes run along each other, within about 4 pixels, either's label may stand there.
- A label that has no room beside its own mark is moved out and given a dotted pointer. In a tight
  crowd, labels can still overlap.
- A label's pointer is part of the label and isn't ink, so no instrument draws it. It ends clear of
  other marks, unless its shape is crowded from end to end.
- A method sees only its parameters and its own labels. It may be defined after it's used, can't use
  itself, and has its labels checked only when it's used.
- The helpers are a method's working marks and any circle that a point is taken from, unless the
  teacher overrules that with `keep` or `helper`.
- A method's unnamed and `keep` marks stay, unless the call itself is a helper. An inner call's
  unnamed results are among those marks, but go by a `helper` on the line that makes them.
- `helper r = inner(…)`, where r is the outer method's own result, holds for r alone. Inner's unnamed
  and `keep` marks stay.
- A shape that's named inside a method shows no label, and captions call it by its points.
- A method's point skips a number that sounds like one of the teacher's labels, such as P₁ beside P1.
- Being named in a step's caption counts as a use. So does being named in a heading, at every step
  that's under it, whether it's the method's own, an automatic one or an outer method's. If the
  caller's caption replaces a heading, only the caller's counts.
- A shape with no label goes by its points, so they stay for as long as it's used or named.
- The way up is chosen for a whole stroke, or a whole setting of the width. If neither suits all of a
  setting, the compass is held so that the hinge ends in view, if it can.
- A helper circle that gives no point is drawn whole, and so are shapes that stop the construction.
- In every file, a line ends at an LF, a CR LF or a lone CR, and each counts as one line in messages.
- Braces that are empty or hold only spaces are a mistake. In a method, that's checked when it's used.
- A mistake in the text writes nothing, and the output is never saved over an input file, even one
  that comes by `< FILE`. The command can't tell what's behind a pipe.
- A long title, heading or caption is wrapped, and the page grows taller to hold it.
- In captions and headings, `--steps` shows a tab as a space, and any other character below U+0020 as
  U+FFFD. It prints DEL and U+0080 to U+009F as they are. The animation shows a form feed as a space.
- `--speed` runs from 0.01 to 100.
- The last step, for `--from` and `--to`, is the last that's written, even if the construction stops
  sooner. A number past it is a bad option even then, but a mistake in the text is reported first.
- A clip of just the step that stops shows the figure so far and the stop. Its listing is empty.
- A clip that ends just before a stop says that it's to be continued at that step.
- A clip opens with no instrument in view. If a step keeps a width from before the clip, the compass
  arrives with that width. A clip's page and instruments are as large as the whole animation's.
