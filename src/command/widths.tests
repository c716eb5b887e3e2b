// The ways to open the compass, and when it keeps its width.
import server/scenarios { CommandResult, run_command, write_file }
import ../helpers { textbook_methods }
import ../main { steps_of, with_tool }

test "each way to open the compass gives just its own width" with scenarios {
  input = """
    # Each intersection is a touch, so any other width would stop sooner.
    O = point(0, 0)
    A = point(6, 0)
    B = point(0, 8)
    U = point(4, -5)
    V = point(4, 5)
    t = line(U, V)
    keep d = circle(O) short of B A    # 3
    keep c = circle(O) over half O A   # 4
    keep e = circle(A) like d          # 3
    keep g = circle(O) across t        # 5
    T = intersect(d, e)
    W = intersect(c, t)
    Q = point(g) at 90
    h = circle(B, Q)
    Z = intersect(g, h)
    s = segment(O, A)
    P = point(s) at 0.5
    circle(P) short of A T
    """
  listing = """
    1. Start with point O.
    2. Start with point A.
    3. Start with point B.
    4. Start with point U.
    5. Start with point V.
    6. Draw line t through U and V.
    7. Open the compass to any width short of B and A, put the needle on O and draw circle d.
    8. Open the compass to more than half of OA, put the needle on O and draw circle c.
    9. Open the compass to the width of circle d, put the needle on A and draw circle e.
    10. Open the compass wide enough to cross line t twice, put the needle on O and draw circle g.
    11. Mark T where circle d and circle e meet.
    12. Mark W where circle c and line t meet.
    13. Mark any point Q on circle g.
    14. Put the needle on B, open the compass to Q and draw an arc of circle h.
    15. Mark Z where circle g and circle h meet.
    16. Draw segment s from O to A.
    17. Mark any point P on segment s.

    """
  with_tool(() => {
    expect run_command("- --steps", input: input) == CommandResult {
      exit_code: 1,
      stdout: listing,
      stderr: "compass: -:19: stopped at step 18: P and T are at the same place\n",
    }
  })
}

test "a segment is bisected with a width of more than half" with scenarios {
  input = """
    A = point(0, 0)
    B = point(6, 0)
    s = segment(A, B)
    c = circle(A) over half A B
    d = circle(B) like c
    P, Q = intersect(c, d)
    l = line(P, Q)
    M = intersect(l, s)
    """
  listing = """
    1. Start with point A.
    2. Start with point B.
    3. Draw segment s from A to B.
    4. Open the compass to more than half of AB, put the needle on A and draw 2 arcs of circle c.
    5. Keep the width of circle c, put the needle on B and draw 2 arcs of circle d.
    6. Mark P where circle c and circle d meet.
    7. Mark Q where circle c and circle d meet, other than P.
    8. Draw line l through P and Q.
    9. Mark M where line l and segment s meet.

    """
  with_tool(() => { expect steps_of(input) == listing })
}

test "a perpendicular is raised at any point of a line" with scenarios {
  input = """
    A = point(0, 0)
    B = point(10, 0)
    l = line(A, B)
    P = point(l) at 1.2
    c = circle(P) across l
    X, Y = intersect(c, l)
    d = circle(X) over half X Y
    e = circle(Y) like d
    R = intersect(d, e) upper
    like = line(P, R)
    circle(R) short of P
    """
  listing = """
    1. Start with point A.
    2. Start with point B.
    3. Draw line l through A and B.
    4. Mark any point P on line l.
    5. Open the compass wide enough to cross line l twice, put the needle on P and draw 2 arcs of circle c.
    6. Mark X where circle c and line l meet.
    7. Mark Y where circle c and line l meet, other than X.
    8. Open the compass to more than half of XY, put the needle on X and draw an arc of circle d.
    9. Keep the width of circle d, put the needle on Y and draw an arc of circle e.
    10. Mark R where circle d and circle e meet, at the upper point.
    11. Draw line like through P and R.
    12. Open the compass to any width short of P, put the needle on R and draw the circle.

    """
  with_tool(() => { expect steps_of(input) == listing })
}

test "a width across a segment is narrower near an end, and there's none past it" with scenarios {
  input = """
    A = point(0, 0)
    B = point(10, 0)
    P = point(1, 4)
    Q = point(12, 4)
    s = segment(A, B)
    keep c = circle(P) across s
    X, Y = intersect(c, s)
    circle(Q) across s
    """
  listing = """
    1. Start with point A.
    2. Start with point B.
    3. Start with point P.
    4. Start with point Q.
    5. Draw segment s from A to B.
    6. Open the compass wide enough to cross segment s twice, put the needle on P and draw circle c.
    7. Mark X where circle c and segment s meet.
    8. Mark Y where circle c and segment s meet, other than X.

    """
  with_tool(() => {
    expect run_command("- --steps", input: input) == CommandResult {
      exit_code: 1,
      stdout: listing,
      stderr: "compass: -:8: stopped at step 9: no width about Q crosses segment s twice\n",
    }
  })
}

test "an angle is copied inside a method" with scenarios {
  input = """
    method copy_angle(A, V, B, W, X) -> r "Copy the angle \{A}\{V}\{B}" \{
      a = ray(V, A)
      b = ray(V, B)
      x = ray(W, X)
      c = circle(V) short of A B
      P = intersect(c, a)
      Q = intersect(c, b)
      d = circle(W) like c
      S = intersect(d, x)
      e = circle(S, P, Q)
      T = intersect(d, e) left of W X
      r = ray(W, T)
    }
    V = point(0, 0)
    A = point(6, 0)
    B = point(0, 8)
    W = point(8, 0)
    X = point(14, 0)
    r = copy_angle(A, V, B, W, X)
    """
  listing = """
    1. Start with point V.
    2. Start with point A.
    3. Start with point B.
    4. Start with point W.
    5. Start with point X.
    Copy the angle AVB
      6. Draw the ray from V through A.
      7. Draw the ray from V through B.
      8. Draw the ray from W through X.
      9. Open the compass to any width short of A and B, put the needle on V and draw 2 arcs.
      10. Mark P₁ where the circle about V and ray VA meet.
      11. Mark Q₁ where the circle about V and ray VB meet.
      12. Keep the width of the circle about V, put the needle on W and draw 2 arcs.
      13. Mark S₁ where the circle about W and ray WX meet.
      14. Open the compass to the width P₁Q₁, put the needle on S₁ and draw an arc.
      15. Mark T₁ where the circles about W and S₁ meet, left of WX.
      16. Draw ray r from W through T₁.

    """
  with_tool(() => { expect steps_of(input) == listing })
}

test "only a circle can be copied" with scenarios {
  input = """
    A = point(0, 0)
    B = point(4, 3)
    l = line(A, B)
    circle(A) like l
    """
  with_tool(() => {
    expect run_command("- --steps", input: input)
      == CommandResult { exit_code: 1, stderr: "compass: -:4: l isn't a circle\n" }
  })
}

test "a width is kept through copies and points of a circle, and not through a new choice"
    with scenarios {
  input = """
    A = point(0, 0)
    B = point(6, 0)
    C = point(0, 8)
    s = segment(A, B)
    keep c = circle(A) over half A B
    d = circle(C) short of A
    e = circle(B) like c
    f = circle(C) like c
    P = intersect(c, s)
    g = circle(P, A)
    h = circle(P) like e
    """
  listing = """
    1. Start with point A.
    2. Start with point B.
    3. Start with point C.
    4. Draw segment s from A to B.
    5. Open the compass to more than half of AB, put the needle on A and draw circle c.
    6. Open the compass to any width short of A, put the needle on C and draw circle d.
    7. Open the compass to the width of circle c, put the needle on B and draw circle e.
    8. Keep the width of circle c, put the needle on C and draw circle f.
    9. Mark P where circle c and segment s meet.
    10. Keep the width PA, put the needle on P and draw circle g.
    11. Keep the width of circle e, put the needle on P and draw circle h.

    """
  with_tool(() => { expect steps_of(input) == listing })
}

test "a width that the student chose isn't kept for one that has to be exact" with scenarios {
  input = """
    A = point(0, 0)
    B = point(6, 0)
    P = point(2.3, 3.1)
    s = line(A, B)
    l = drop_perpendicular(P, A, B)
    F = intersect(l, s)
    k = circle(P, F)
    """
  listing = """
    1. Start with point A.
    2. Start with point B.
    3. Start with point P.
    4. Draw line s through A and B.
    Drop a perpendicular from P to AB
      5. Draw the line through A and B.
      6. Open the compass wide enough to cross line AB twice, put the needle on P and draw 2 arcs.
      7. Mark X₁ where the circle about P and line AB meet.
      8. Mark Y₁ where the circle about P and line AB meet, other than X₁.
      9. Open the compass to more than half of X₁Y₁, put the needle on X₁ and draw an arc.
      10. Keep the width of the circle about X₁, put the needle on Y₁ and draw an arc.
      11. Mark R₁ where the circles about X₁ and Y₁ meet, farthest from P.
      12. Draw line l through P and R₁.
    13. Mark F where line l and line s meet.
    14. Put the needle on P, open the compass to F and draw circle k.

    """
  with_tool(() => {
    write_file("shared", textbook_methods)
    expect steps_of(input, "--methods shared") == listing
  })
}

test "a width that matches by chance is taken afresh, even between given points" with scenarios {
  input = """
    A = point(0, 0)
    B = point(6, 0)
    C = point(0, 6)
    s = segment(A, B)
    P = point(s) at 0.5
    c = circle(A, P)
    d = circle(B, P)
    e = circle(P, B)
    f = circle(B, A)
    g = circle(C, A)
    """
  listing = """
    1. Start with point A.
    2. Start with point B.
    3. Start with point C.
    4. Draw segment s from A to B.
    5. Mark any point P on segment s.
    6. Put the needle on A, open the compass to P and draw circle c.
    7. Put the needle on B, open the compass to P and draw circle d.
    8. Keep the width PB, put the needle on P and draw circle e.
    9. Put the needle on B, open the compass to A and draw circle f.
    10. Put the needle on C, open the compass to A and draw circle g.

    """
  with_tool(() => { expect steps_of(input) == listing })
}
