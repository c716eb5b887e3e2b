# Reviews

## 2027-01-09, at 117d647 (after clips)

### Bug: "Keep the width" follows a width that the student was free to choose

Run this with `--methods examples/textbook-methods.geo`, as an animation or with `--steps`. It draws
the circle about P that touches a line.

```
A = point(0, 0)
B = point(6, 0)
P = point(2.3, 3.1)
s = line(A, B)
l = drop_perpendicular(P, A, B)
F = intersect(l, s)
k = circle(P, F)
```

**The right answer.** Step 14 is "Put the needle on P, open the compass to F and draw circle k", as
that step is with methods.geo, and the compass is seen to take PF. The compass was last opened at step
9, to any width over half of X₁Y₁, so nothing has set it to PF.

**What it did.** It exits with 0 and gives these captions. The animation never measures PF.

```
  9. Open the compass to more than half of X₁Y₁, put the needle on X₁ and draw an arc.
  10. Keep the width of the circle about X₁, put the needle on Y₁ and draw an arc.
  …
14. Keep the width PF, put the needle on P and draw circle k.
```

The circle in the picture is right, but the instruction isn't. A student who opens to X₁Y₁ at step 9,
and keeps that width, draws a circle of radius 4.65 in place of 3.1, which cuts the line. No written
rule covers this, but it teaches a construction that doesn't work.

It needs no special numbers. It happened for each P that I tried from 1.6 to 30 away from this line,
and not at 1.59. It's also the last step of the incircle of (0, 0), (5, 0) and (2, 5), done with the
same file: "35. Keep the width IF". Round numbers give other cases: with A (0, 0), B (6, 0) and
C (0, 4), `M = midpoint(A, B)` and then `circle(M, A, C)` says "Keep the width AC".

### For the owner to decide

I saw each of these. The first may be the bug again, and most of the rest are written down as intended.

- **`like` keeps a width that only happens to match.** With A (0, 0), B (6, 0) and C (0, 8), write
  `c = circle(A) over half A B`, `d = circle(C) short of A` and `circle(B) like c`. The last says "Keep
  the width of circle c", though a student's compass has whatever width they chose for d. The ticket
  for widths asked for those words whenever the compass has the width, and a test holds them.
- **A lesson can be lost through a pipe.** `cat l.geo | compass - -o l.geo` replaces it with the SVG,
  and exits with 0.
- **A stop replaces an older file.** `no-triangle.geo --from 8 --steps -o old` leaves `old` empty. With
  `--from 9`, `old` stays, so a slide can be stale. Both give the stop's message and exit with 1.
- **A clip opens with helpers that it never uses,** which is the open question in NOTES.md. The
  pentagon's `--from 15 --to 15` shows line h, which isn't needed until step 20.
- **Two circles can go by the same words.** In a method with two circles about A, two steps that make
  different points both say "where the circles about A and B meet, at the upper point". The listing
  has no highlight to tell them apart. A stop can say "the circles about A and A don't meet".
- **`bisect_angle` stops on a straight angle,** in both files of methods, and neither says that it will.
  The textbook one's message tells the teacher to add a rule to a line of the shared file.
- **`across` can say that no width crosses twice when one does.** It does for O (0.0001, 3) and the
  segment from (0, 0) to (4, 0). It works from (0.001, 3).
- **Text.** `--steps` prints U+009B and U+202E as they are, so someone else's lesson could garble a
  terminal. A Hindi label such as कि is refused with just "expected `(`". A Latin A and a Cyrillic А
  give "Draw the segment from A to А".

### What I tried, and found sound

- 20,000 random constructions on a small grid, so full of ties and touches, at several scales, against
  a 120-digit model written from README.md. Points, stops and reasons agreed, but for one `across` that
  was very near a ray's end, as above.
- 6,000 more with both files of methods, and four clips of each, played from the SVG: places, labels,
  captions, the opening picture, exit codes, arcs through their points, and the compass's tip and hinge
  as it draws. Choosing every step changed nothing. Another 4,000 checked the labels of shapes.
- Five methods from both files, in 1,451 trials, gave the same lines and rays.
- Frames of the nine-point circle and of a clip of it, in Chromium. I had no viewer that can't animate.
- Odd values for `--from` and `--to`, keywords as labels, markup and control characters in captions,
  huge and tiny numbers, a lesson cut at every byte or given twice, its own output as input, and a full
  disk.
- Size: 3,600 circles or chords, a Sierpinski triangle seven deep and methods nested 5,000 deep each
  took under 2 seconds.

## 2027-01-09, at c5b3924 (a second look)

The code hasn't changed since the review above, so its findings stand and aren't repeated here.

### Bug 1: a lesson can't always use either file of methods

The first lesson draws the chord through P that's perpendicular to a radius. The second draws a
parallelogram, and doesn't say which way C lies from D.

```
O = point(0, 0)
A = point(5, 0)
keep k = circle(O, A)
P = point(k) at 50
l = drop_perpendicular(P, O, A)
Q = intersect(l, k)
```

```
A = point(0, 0)
B = point(5, 0)
D = point(1, 3)
l = parallel(D, A, B)
k = circle(D, A, B)
C = intersect(l, k)
segment(B, C)
```

**The right answer.** Each lesson ends the same way with both files. README.md says "A lesson can use
either", as the ticket for widths asked, and warns only that `at` and `across` differ on a method's
lines. Neither lesson uses those on such a line. Q should be the chord's other end. The second lesson
should stop and ask which point is meant, since the teacher has marked neither.

**What it did.**

| Lesson | With textbook-methods.geo | With methods.geo |
|-|-|-|
| The chord | Marks Q, and exits with 0 | Exits with 1: "stopped at step 9: line l and circle k meet twice, and the step doesn't settle which point is meant" |
| The parallelogram | Stops at step 15 with those words | Exits with 0 and no warning. C is at (-4, 3), not (6, 3), so BC crosses AD |

The chord's trouble also comes with `bisect_angle(A, V, B)` and `circle(A, V)`, as in a rhombus. Of
2,000 random lessons that finish with the textbook's file, 46 stopped like this with the other. Adding
`other than P` gets the chord through.

Each run by itself obeys NOTES.md, where a faded point still counts as "already on" a shape. So the
owner may have to choose between that rule and README.md's promise.

### Bug 2 (small): a viewer that can't animate draws the ink dotted

Run `pentagon.geo --methods methods.geo --to 16`, and open the SVG with librsvg 2.54.7.

**The right answer.** The picture that the animation ends on, as README.md and the ticket for clips
say. In Chromium, its lines and its circle are solid.

**What it did.** Line h and line P₁Q₁ are dotted, with a gap every 3 pixels, and circle k is a string
of beads. So it was for all the ink in each picture that I looked at. A helper line then looks much like
a label's dotted pointer. The right marks, labels and words are there, in the right places.

### For the owner to decide

- **A Hebrew or Arabic caption is scrambled if it names a Latin label.** In Chromium,
  `ray(A, B) "שרטטו קרן מ {A} דרך {B}."` means "Draw a ray from A through B", but read from the right it
  says ". B through A Draw a ray from". A title is scrambled too. README.md neither promises such text
  nor warns of it.
- **"Left of AB" can be on the right of the page.** With A (0, 3), B (0, 0) and methods.geo,
  `raise_perpendicular(A, B)` says "Mark O₁ where the circles about A and B meet, left of AB", and marks
  it on the right. README.md says to look from A toward B, but the class sees only the caption.
- **A method's P₁ can stand beside the teacher's `P_1`,** though it's skipped beside `P1`.
  `midpoint(P_1, P_2)` says "Mark P₁ where the circles about P_1 and P_2 meet".
- **An SVG that's pasted into a web page restyles the page.** Its own `<h1 class="title">` went from 32
  to 25 pixels, and the classes `caption` and `heading` changed too.

### What I tried, and found sound

- Whole lessons with both files: Richmond's 17-gon, Feuerbach's touching circles and a segment in
  thirds. The 17-gon closes, and the circles touch at one point.
- 4,000 random lessons with both files, half with long labels and extreme numbers after `at`. None
  panicked, no label was off the page, and no point's label without a pointer was nearer to another
  dot. Of the 2,000 without `at`, those that finished with both files gave the same points.
- Chromium, on the 17-gon at speeds 0.01, 1 and 100, on a clip of it, and on a 50-minute animation. The
  tip was within 1.2 pixels of its ink wherever I looked, and `--once` stayed on the last picture.
- `-o` to a named pipe, a link, a dangling link, a private file, a folder, /dev/stdout and odd
  spellings of the input's name. Methods from a pipe, odd speeds, `#` in captions, and numbers like `5.`.
- Size: 5,000 midpoints, chords, circles or points of an ellipse, and 10,000 crowded labels. The
  slowest took 3.1 seconds, and none needed over 180 MB.
