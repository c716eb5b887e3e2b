// Using methods, and which of their marks stay.
import server/scenarios { CommandResult, run_command, write_file }
import ../main { steps_of, with_tool }

test "methods can come from other files, which a stop inside them names" with scenarios {
  with_tool(() => {
    write_file("lib", "method join(A, B) \{\nsegment(A, B)\n}")
    result = run_command("- -m lib --steps", input: "A = point(0, 0)\njoin(A, A)")
    expect result.stderr
      == "compass: lib:2: stopped at step 2: A and A are at the same place (in join, used at -:2)\n"
    expect run_command("in -m far").stderr
      == "compass: far:1: a file of methods can't have steps of its own\n"
    expect run_command("in -m lib -o lib").exit_code == 2
  })
}

const around = """
  method around(O, A) -> k \{
    keep k = circle(O, A)
  }
  method ring(O, A) -> r \{
    r = around(O, A)
  }
  method opposite(O, A) -> B \{
    k = around(O, A)
    l = line(O, A)
    B = intersect(k, l)
  }
  O = point(0, 0)
  A = point(3, 0)
  """

test "a result that its method keeps is drawn whole, unless a caller makes it a helper"
    with scenarios {
  start = "1. Start with point O.\n2. Start with point A."
  rest = "l = line(O, A)\nB = intersect(k, l)"
  end = "4. Draw line l through O and A.\n5. Mark B where circle k and line l meet."
  with_tool(() => {
    expect steps_of("{around}\nk = ring(O, A)\n{rest}") == """
      {start}
      Ring (O, A)
        Around (O, A)
          3. Put the needle on O, open the compass to A and draw circle k.
      {end}

      """
    expect steps_of("{around}\nhelper k = around(O, A)\n{rest}") == """
      {start}
      Around (O, A)
        3. Put the needle on O, open the compass to A and draw an arc of circle k.
      {end}

      """
    expect steps_of("{around}\nB = opposite(O, A)") == """
      {start}
      Opposite (O, A)
        Around (O, A)
          3. Put the needle on O, open the compass to A and draw an arc.
        4. Draw the line through O and A.
        5. Mark B where the circle about O and line OA meet.

      """
  })
}

test "a method's kept circle is drawn whole, unless the call is a helper" with scenarios {
  input = """
    method opposite(O, A) -> B \{
      keep c = circle(O, A)
      l = line(O, A)
      B = intersect(c, l)
    }
    O = point(0, 0)
    A = point(3, 0)
    C = point(0, 2)
    B = opposite(O, A)
    helper D = opposite(O, C)
    """
  listing = """
    1. Start with point O.
    2. Start with point A.
    3. Start with point C.
    Opposite (O, A)
      4. Put the needle on O, open the compass to A and draw the circle.
      5. Draw the line through O and A.
      6. Mark B where the circle about O and line OA meet.
    Opposite (O, C)
      7. Put the needle on O, open the compass to C and draw an arc.
      8. Draw the line through O and C.
      9. Mark D where the circle about O and line OC meet.

    """
  with_tool(() => { expect steps_of(input) == listing })
}

test "a method's points are numbered at each use, passing over the teacher's P1" with scenarios {
  input = """
    method bisector(A, B) -> l "Bisect \{A}\{B}" \{
      c = circle(A, B)
      d = circle(B, A)
      P, Q = intersect(c, d) "Mark \{P} and \{Q}."
      l = line(P, Q)
    }
    A = point(0, 0)
    B = point(4, 0)
    P1 = point(1, 5)
    bisector(A, B)
    m = bisector(B, P1) "Now \{m}, for \{B} and \{P1}"
    """
  listing = """
    1. Start with point A.
    2. Start with point B.
    3. Start with point P1.
    Bisect AB
      4. Put the needle on A, open the compass to B and draw 2 arcs.
      5. Keep the width BA, put the needle on B and draw 2 arcs.
      6. Mark P₂ and Q₁.
      7. Mark P₂ and Q₁.
      8. Draw the line through P₂ and Q₁.
    Now m, for B and P1
      9. Put the needle on B, open the compass to P1 and draw 2 arcs.
      10. Keep the width P1B, put the needle on P1 and draw 2 arcs.
      11. Mark P₃ and Q₂.
      12. Mark P₃ and Q₂.
      13. Draw line m through P₃ and Q₂.

    """
  with_tool(() => { expect steps_of(input) == listing })
}

test "a method can't use itself, even by way of another" with scenarios {
  input = """
    method f(A) \{
      g(A)
    }
    method g(A) \{
      f(A)
    }
    A = point(0, 0)
    f(A)
    """
  with_tool(() => {
    expect run_command("- --steps", input: input) == CommandResult {
      exit_code: 1,
      stderr: "compass: -:5: f uses itself, so it would never end (in g, used at -:2; in f, used at -:8)\n",
    }
  })
}
