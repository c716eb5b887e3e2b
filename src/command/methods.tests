// Using methods, and which of their marks stay.
import server/scenarios { run_command, write_file }
import ../main { steps_of, with_tool }

test "methods can come from other files, which a stop inside them names" with scenarios {
  with_tool(() => {
    write_file("lib", "method join(A, B) \{\nsegment(A, B)\n}")
    result = run_command("- -m lib --steps", input: "A = point(0, 0)\njoin(A, A)")
    expect result.stderr
      == "compass: lib:2: stopped at step 2: A and A are at the same place (in join, used at -:2)\n"
    expect run_command("in -m far").stderr
      == "compass: far:1: a file of methods can't have steps of its own\n"
    expect run_command("in -m lib -o lib").exit_code == 2
  })
}

const around = """
  method around(O, A) -> k \{
    keep k = circle(O, A)
  }
  method ring(O, A) -> r \{
    r = around(O, A)
  }
  method opposite(O, A) -> B \{
    k = around(O, A)
    l = line(O, A)
    B = intersect(k, l)
  }
  O = point(0, 0)
  A = point(3, 0)
  """

test "a result that its method keeps is drawn whole, unless a caller makes it a helper"
    with scenarios {
  start = "1. Start with point O.\n2. Start with point A."
  rest = "l = line(O, A)\nB = intersect(k, l)"
  end = "4. Draw line l through O and A.\n5. Mark B where circle k and line l meet."
  with_tool(() => {
    expect steps_of("{around}\nk = ring(O, A)\n{rest}") == """
      {start}
      Ring (O, A)
        Around (O, A)
          3. Put the needle on O, open the compass to A and draw circle k.
      {end}

      """
    expect steps_of("{around}\nhelper k = around(O, A)\n{rest}") == """
      {start}
      Around (O, A)
        3. Put the needle on O, open the compass to A and draw an arc of circle k.
      {end}

      """
    expect steps_of("{around}\nB = opposite(O, A)") == """
      {start}
      Opposite (O, A)
        Around (O, A)
          3. Put the needle on O, open the compass to A and draw an arc.
        4. Draw the line through O and A.
        5. Mark B where the circle about O and line OA meet.

      """
  })
}
