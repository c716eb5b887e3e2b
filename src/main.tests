// These tests run the real main on a simulated machine, to try its options and its files. Those in
// command/ do the same for the other rules, with a file for each subject.
import server/scenarios { CommandResult, read_file, run_command, write_file }
import ./helpers { standard_methods }

pub const triangle = """
  A = point(0, 0)
  B = point(4, 0)
  c = circle(A, B)
  d = circle(B, A)
  C = intersect(c, d) upper
  segment(A, C)
  """

const too_far_apart = """
  A = point(0, 0)
  B = point(1, 0)
  C = point(5, 0)

  c = circle(A, B)
  d = circle(C, A, B)
  P = intersect(c, d) upper
  segment(A, P)
  """

// The machine has `triangle` in the file "in", and `too_far_apart` in "far".
pub fn with_tool(scene: fn()) {
  scenarios.run(main, autostart: false, files: [("in", triangle), ("far", too_far_apart)], scene)
}

pub fn steps_of(input: Str, options: Str = "") -> Text {
  result = run_command("- --steps {options}", input: input)
  expect result.exit_code == 0 and result.stderr == ""
  result.stdout
}

test "the steps are listed with their numbers" with scenarios {
  listing = """
    1. Start with point A.
    2. Start with point B.
    3. Put the needle on A, open the compass to B and draw an arc of circle c.
    4. Keep the width BA, put the needle on B and draw an arc of circle d.
    5. Mark C where circle c and circle d meet, at the upper point.
    6. Draw the segment from A to C.

    """
  with_tool(() => {
    expect run_command("in --steps") == CommandResult { stdout: listing }
    expect run_command("- --steps -o out", input: triangle) == CommandResult {}
    expect read_file("out") == listing
  })
}

test "shapes that miss stop the construction at that numbered step" with scenarios {
  with_tool(() => {
    result = run_command("far --steps")
    expect result.exit_code == 1
    expect result.stderr == "compass: far:7: stopped at step 6: circle c and circle d don't meet\n"
    expect result.stdout.lines().size == 5
  })
}

test "the animation of a construction that stops ends at that step" with scenarios {
  with_tool(() => {
    expect run_command("far -o out").exit_code == 1
    svg = read_file("out") else panic("the animation is saved")
    expect svg.contains("The construction stops here: circle c and circle d don")
    expect svg.contains("step-5") and not svg.contains("point-6") and not svg.contains("step-7")
  })
}

test "the animation repeats unless it's told not to, at the speed that's asked" with scenarios {
  with_tool(() => {
    seconds = run_command("in").stdout.split_text(`dur="`).get(1)?.cut('s').0.to_float()
      else panic("no dur")
    expect run_command("in").stdout.contains("repeatCount")
    fast = run_command("in --once --speed 2").stdout
    expect fast.contains("dur=\"{seconds / 2.0}s\"") and not fast.contains("repeatCount")
    expect run_command("in --speed {each("0", "-1", "nan")}").exit_code == 2
  })
}

test "a file with no steps is refused" with scenarios {
  with_tool(() => {
    expect run_command("-", input: "# Later")
      == CommandResult { exit_code: 1, stderr: "compass: - has no steps to draw\n" }
  })
}

test "methods can come from other files, which a stop inside them names" with scenarios {
  with_tool(() => {
    write_file("lib", "method join(A, B) \{\nsegment(A, B)\n}")
    result = run_command("- -m lib --steps", input: "A = point(0, 0)\njoin(A, A)")
    expect result.stderr
      == "compass: lib:2: stopped at step 2: A and A are at the same place (in join, used at -:2)\n"
    expect run_command("in -m far").stderr
      == "compass: far:1: a file of methods can't have steps of its own\n"
    expect run_command("in -m lib -o lib").exit_code == 2
  })
}

test "a step that could mean either point is told how to choose" with scenarios {
  with_tool(() => {
    result = run_command("- --steps", input: triangle.replace(" upper", ""))
    expect result.exit_code == 1
      and result.stderr.contains("stopped at step 5: circle c and circle d meet twice")
    expect result.stderr.ends_with(
      "nearest P, farthest from P, other than P, left of P Q, right of P Q\n"
    )
  })
}

test "a mistake in the text writes nothing" with scenarios {
  with_tool(() => {
    expect run_command("- -o out", input: "line(A, B)")
      == CommandResult { exit_code: 1, stderr: "compass: -:1: A hasn't been constructed yet\n" }
    expect read_file("out") is none
  })
}

test "trouble with files has its own exit codes" with scenarios {
  with_tool(() => {
    expect run_command("x")
      == CommandResult { exit_code: 2, stderr: "compass: \"x\": no such file or folder\n" }
    expect run_command("in -o ./in")
      == CommandResult { exit_code: 2, stderr: "compass: the output would overwrite in\n" }
    expect run_command("in -o missing/out").exit_code == 3
  })
}

const around = """
  method around(O, A) -> k \{
    keep k = circle(O, A)
  }
  method ring(O, A) -> r \{
    r = around(O, A)
  }
  method opposite(O, A) -> B \{
    k = around(O, A)
    l = line(O, A)
    B = intersect(k, l)
  }
  O = point(0, 0)
  A = point(3, 0)
  """

test "a result that its method keeps is drawn whole, unless a caller makes it a helper"
    with scenarios {
  start = "1. Start with point O.\n2. Start with point A."
  rest = "l = line(O, A)\nB = intersect(k, l)"
  end = "4. Draw line l through O and A.\n5. Mark B where circle k and line l meet."
  with_tool(() => {
    expect steps_of("{around}\nk = ring(O, A)\n{rest}") == """
      {start}
      Ring (O, A)
        Around (O, A)
          3. Put the needle on O, open the compass to A and draw circle k.
      {end}

      """
    expect steps_of("{around}\nhelper k = around(O, A)\n{rest}") == """
      {start}
      Around (O, A)
        3. Put the needle on O, open the compass to A and draw an arc of circle k.
      {end}

      """
    expect steps_of("{around}\nB = opposite(O, A)") == """
      {start}
      Opposite (O, A)
        Around (O, A)
          3. Put the needle on O, open the compass to A and draw an arc.
        4. Draw the line through O and A.
        5. Mark B where the circle about O and line OA meet.

      """
  })
}

test "a lone CR ends a comment, in a construction or a file of methods" with scenarios {
  with_tool(() => {
    expect steps_of("A = point(0, 0)\r\nB = point(4, 0) # the base\rsegment(A, B)\r")
      == "1. Start with point A.\n2. Start with point B.\n3. Draw the segment from A to B.\n"
    write_file("lib", "# Shared\rmethod join(A, B) \{\rsegment(A, B)\r}")
    expect run_command("- -m lib --steps", input: "A = point(0, 0)\njoin(A, A)").stderr
      .starts_with("compass: lib:3: stopped at step 2")
  })
}

test "empty braces are refused, in words that say what's wrong" with scenarios {
  with_tool(() => {
    expect run_command("- --steps", input: "A = point(0, 0)\nB = point(4, 0) \"Mark \{} next.\"\n")
      == CommandResult { exit_code: 1, stderr: "compass: -:2: empty braces need a label\n" }
  })
}

test "a caption can't send control characters to the terminal" with scenarios {
  with_tool(() => {
    expect steps_of("A = point(0, 0) \"Start\twith\u{1b}[2J \{A}.\"\n")
      == "1. Start with\u{fffd}[2J A.\n"
  })
}

test "any point of a circle gets an arc, and is already on the circle" with scenarios {
  input = """
    O = point(0, 0)
    A = point(5, 0)
    k = circle(O, A)
    P = point(k) at 100
    c = circle(P) like k
    Q = intersect(c, k) leftmost
    d = circle(Q) like k
    R = intersect(d, k)
    segment(P, R)
    """
  listing = """
    1. Start with point O.
    2. Start with point A.
    3. Put the needle on O, open the compass to A and draw 3 arcs of circle k.
    4. Mark any point P on circle k.
    5. Keep the width of circle k, put the needle on P and draw an arc of circle c.
    6. Mark Q where circle c and circle k meet, at the leftmost point.
    7. Keep the width of circle k, put the needle on Q and draw an arc of circle d.
    8. Mark R where circle d and circle k meet.
    9. Draw the segment from P to R.

    """
  with_tool(() => { expect steps_of(input) == listing })
}

test "a point past the end of a ray stops the construction" with scenarios {
  input = """
    A = point(0, 0)
    B = point(4, 3)
    r = ray(A, B)
    P = point(r) at 2
    Q = point(r) at -0.5
    """
  listing = """
    1. Start with point A.
    2. Start with point B.
    3. Draw ray r from A through B.
    4. Mark any point P on ray r.

    """
  with_tool(() => {
    expect run_command("- --steps", input: input) == CommandResult {
      exit_code: 1,
      stdout: listing,
      stderr: "compass: -:5: stopped at step 5: Q would be off ray r\n",
    }
  })
}

test "a method's working point doesn't choose the teacher's intersection" with scenarios {
  input = """
    A = point(0, 0)
    B = point(5, 0)
    D = point(1, 3)
    l = parallel(D, A, B)
    k = circle(D, A, B)
    C = intersect(l, k)
    segment(B, C)
    """
  listing = """
    1. Start with point A.
    2. Start with point B.
    3. Start with point D.
    Draw the parallel to AB through D
      4. Open the compass to the width AB, put the needle on D and draw an arc.
      5. Open the compass to the width AD, put the needle on B and draw an arc.
      6. Mark R₁ where the circles about D and B meet, farthest from A.
      7. Draw line l through D and R₁.
    8. Open the compass to the width AB, put the needle on D and draw circle k.

    """
  with_tool(() => {
    write_file("shared", standard_methods)
    result = run_command("- --methods shared --steps", input: input)
    expect result.exit_code == 1 and result.stdout == listing
    expect result.stderr.contains("stopped at step 9: line l and circle k meet twice")
  })
}

test "nor does it put in doubt an intersection that's plain" with scenarios {
  input = """
    O = point(0, 0)
    A = point(5, 0)
    keep k = circle(O, A)
    P = point(k) at 50
    l = drop_perpendicular(P, O, A)
    Q = intersect(l, k)
    """
  listing = """
    1. Start with point O.
    2. Start with point A.
    3. Put the needle on O, open the compass to A and draw circle k.
    4. Mark any point P on circle k.
    Drop a perpendicular from P to OA
      5. Keep the width OP, put the needle on O and draw an arc.
      6. Put the needle on A, open the compass to P and draw an arc.
      7. Mark R₁ where the circles about O and A meet, other than P.
      8. Draw line l through P and R₁.
    9. Mark Q where line l and circle k meet.

    """
  with_tool(() => {
    write_file("shared", standard_methods)
    expect steps_of(input, "--methods shared") == listing
  })
}

test "a method's points count while it runs, and its results count afterward" with scenarios {
  input = """
    method half_turn(k, O, A) -> Q, R "Step halfway round" \{
      c = circle(A, O)
      P = intersect(c, k) upper
      d = circle(P, O)
      Q = intersect(d, k)
      e = circle(Q, O)
      R = intersect(e, k)
    }
    O = point(0, 0)
    A = point(5, 0)
    keep k = circle(O, A)
    C, D = half_turn(k, O, A)
    f = circle(D, O)
    E = intersect(f, k)
    """
  listing = """
    1. Start with point O.
    2. Start with point A.
    3. Put the needle on O, open the compass to A and draw circle k.
    Step halfway round
      4. Keep the width AO, put the needle on A and draw an arc.
      5. Mark P₁ where the circle about A and circle k meet, at the upper point.
      6. Keep the width P₁O, put the needle on P₁ and draw an arc.
      7. Mark C where the circle about P₁ and circle k meet.
      8. Keep the width CO, put the needle on C and draw an arc.
      9. Mark D where the circle about C and circle k meet.
    10. Keep the width DO, put the needle on D and draw an arc of circle f.
    11. Mark E where circle f and circle k meet.

    """
  with_tool(() => { expect steps_of(input) == listing })
}

test "given points that are too far from the origin are a mistake in the text" with scenarios {
  input = """
    A = point(1000000000.1, 0)
    B = point(1000000000.2, 0)
    C = point(1000000000.3, 0)
    {each("c = circle(A, B)\nd = circle(C, A, B)", "c = circle(A, B, C)\nd = circle(C, B)")}
    P = intersect(c, d)
    """
  with_tool(() => {
    result = run_command("- {each("--steps", "--to 1", "--to 99", "-o out")}", input: input)
    expect result.exit_code == 1 and result.stdout == "" and read_file("out") is none
    expect result.stderr.starts_with("compass: -:1: A is too far from (0, 0)")
  })
}

test "thirty methods that each use the next twice are too long, whichever steps are chosen"
    with scenarios {
  var input = "A = point(0, 0)\nB = point(1, 0)\nm30(A, B)\n"
  input.add("method m0(A, B) \{\n{each("segment(A, B)", "")}\n}\n")
  for level in 0..30 {
    input.add("method m{level + 1}(A, B) \{\nm{level}(A, B)\nm{level}(A, B)\n}\n")
  }

  with_tool(() => {
    expect run_command("- {each("--steps", "--to 1")}", input: input) == CommandResult {
      exit_code: 1,
      stderr: "compass: -:3: the construction is too long: the limit is 100,000 uses of methods\n",
    }
  })
}
