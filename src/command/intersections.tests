// Which of two intersections a step means.
import server/scenarios { run_command, write_file }
import ../helpers { standard_methods }
import ../main { steps_of, triangle, with_tool }

test "a caption says how its intersection is chosen" with scenarios {
  input = """
    A = point(0, 0)
    B = point(8, 0)
    R = point(0, 5)
    c = circle(A, R)
    d = circle(B, A, R)
    P = intersect(c, d) nearest R
    Q = intersect(c, d) right of A B
    l = line(A, B)
    S = intersect(l, c) rightmost
    m = line(A, R)
    T = intersect(m, c) lower
    """
  listing = """
    1. Start with point A.
    2. Start with point B.
    3. Start with point R.
    4. Put the needle on A, open the compass to R and draw 4 arcs of circle c.
    5. Keep the width AR, put the needle on B and draw 2 arcs of circle d.
    6. Mark P where circle c and circle d meet, nearest R.
    7. Mark Q where circle c and circle d meet, right of AB.
    8. Draw line l through A and B.
    9. Mark S where line l and circle c meet, at the rightmost point.
    10. Draw line m through A and R.
    11. Mark T where line m and circle c meet, at the lower point.

    """
  with_tool(() => { expect steps_of(input) == listing })
}

test "a step that could mean either point is told how to choose" with scenarios {
  with_tool(() => {
    result = run_command("- --steps", input: triangle.replace(" upper", ""))
    expect result.exit_code == 1
      and result.stderr.contains("stopped at step 5: circle c and circle d meet twice")
    expect result.stderr.ends_with(
      "nearest P, farthest from P, other than P, left of P Q, right of P Q\n"
    )
  })
}

test "any point of a circle gets an arc, and is already on the circle" with scenarios {
  input = """
    O = point(0, 0)
    A = point(5, 0)
    k = circle(O, A)
    P = point(k) at 100
    c = circle(P) like k
    Q = intersect(c, k) leftmost
    d = circle(Q) like k
    R = intersect(d, k)
    segment(P, R)
    """
  listing = """
    1. Start with point O.
    2. Start with point A.
    3. Put the needle on O, open the compass to A and draw 3 arcs of circle k.
    4. Mark any point P on circle k.
    5. Keep the width of circle k, put the needle on P and draw an arc of circle c.
    6. Mark Q where circle c and circle k meet, at the leftmost point.
    7. Keep the width of circle k, put the needle on Q and draw an arc of circle d.
    8. Mark R where circle d and circle k meet.
    9. Draw the segment from P to R.

    """
  with_tool(() => { expect steps_of(input) == listing })
}

test "a method's points count while it runs, and its results count afterward" with scenarios {
  input = """
    method half_turn(k, O, A) -> Q, R "Step halfway round" \{
      c = circle(A, O)
      P = intersect(c, k) upper
      d = circle(P, O)
      Q = intersect(d, k)
      e = circle(Q, O)
      R = intersect(e, k)
    }
    O = point(0, 0)
    A = point(5, 0)
    keep k = circle(O, A)
    C, D = half_turn(k, O, A)
    f = circle(D, O)
    E = intersect(f, k)
    """
  listing = """
    1. Start with point O.
    2. Start with point A.
    3. Put the needle on O, open the compass to A and draw circle k.
    Step halfway round
      4. Keep the width AO, put the needle on A and draw an arc.
      5. Mark P₁ where the circle about A and circle k meet, at the upper point.
      6. Keep the width P₁O, put the needle on P₁ and draw an arc.
      7. Mark C where the circle about P₁ and circle k meet.
      8. Keep the width CO, put the needle on C and draw an arc.
      9. Mark D where the circle about C and circle k meet.
    10. Keep the width DO, put the needle on D and draw an arc of circle f.
    11. Mark E where circle f and circle k meet.

    """
  with_tool(() => { expect steps_of(input) == listing })
}

test "a method's working point doesn't choose the teacher's intersection" with scenarios {
  input = """
    A = point(0, 0)
    B = point(5, 0)
    D = point(1, 3)
    l = parallel(D, A, B)
    k = circle(D, A, B)
    C = intersect(l, k)
    segment(B, C)
    """
  listing = """
    1. Start with point A.
    2. Start with point B.
    3. Start with point D.
    Draw the parallel to AB through D
      4. Open the compass to the width AB, put the needle on D and draw an arc.
      5. Open the compass to the width AD, put the needle on B and draw an arc.
      6. Mark R₁ where the circles about D and B meet, farthest from A.
      7. Draw line l through D and R₁.
    8. Open the compass to the width AB, put the needle on D and draw circle k.

    """
  with_tool(() => {
    write_file("shared", standard_methods)
    result = run_command("- --methods shared --steps", input: input)
    expect result.exit_code == 1 and result.stdout == listing
    expect result.stderr.contains("stopped at step 9: line l and circle k meet twice")
  })
}

test "a method's working point doesn't put in doubt an intersection that's plain" with scenarios {
  input = """
    O = point(0, 0)
    A = point(5, 0)
    keep k = circle(O, A)
    P = point(k) at 50
    l = drop_perpendicular(P, O, A)
    Q = intersect(l, k)
    """
  listing = """
    1. Start with point O.
    2. Start with point A.
    3. Put the needle on O, open the compass to A and draw circle k.
    4. Mark any point P on circle k.
    Drop a perpendicular from P to OA
      5. Keep the width OP, put the needle on O and draw an arc.
      6. Put the needle on A, open the compass to P and draw an arc.
      7. Mark R₁ where the circles about O and A meet, other than P.
      8. Draw line l through P and R₁.
    9. Mark Q where line l and circle k meet.

    """
  with_tool(() => {
    write_file("shared", standard_methods)
    expect steps_of(input, "--methods shared") == listing
  })
}
