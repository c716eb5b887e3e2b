# Notes

## Open questions about the spec
- **Is anything written when a construction stops?** The spec says only that it stops at that
  numbered step. The command reports the step and exits with 1, and still writes the animation up to
  there, since seeing the shapes miss is the quickest way to mend them. That replaces an older file
  of the same name.
- **Which marks are helpers?** The spec doesn't say. They're a method's working marks and any circle
  that a point is taken from, and the teacher can overrule that with `keep` and `helper`.
- **Are steps numbered before or after methods are expanded?** After, so a number in a message is
  the number in the animation's caption.

## Rules that must always hold
1. No step uses a point, a line or a circle before it has been constructed.
2. Every label names exactly one object, however often a method is used.
3. A trimmed arc still includes every intersection that's later taken from it.
4. Shapes that fail to meet stop the construction at that numbered step, and nothing after it is drawn.
5. The command never guesses between two intersections that fit the step equally well.
6. A helper mark stays until its last use, and then fades.
7. Ink appears only at the tip of an instrument, and the compass keeps its width while it draws.
