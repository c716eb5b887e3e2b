// These tests run the real main on a simulated machine, to try its options and its files. Those in
// command/ do the same for the other rules, with a file for each subject.
import server/scenarios { CommandResult, read_file, run_command, write_file }

pub const triangle = """
  A = point(0, 0)
  B = point(4, 0)
  c = circle(A, B)
  d = circle(B, A)
  C = intersect(c, d) upper
  segment(A, C)
  """

const too_far_apart = """
  A = point(0, 0)
  B = point(1, 0)
  C = point(5, 0)

  c = circle(A, B)
  d = circle(C, A, B)
  P = intersect(c, d) upper
  segment(A, P)
  """

// The machine has `triangle` in the file "in", and `too_far_apart` in "far".
pub fn with_tool(scene: fn()) {
  scenarios.run(main, autostart: false, files: [("in", triangle), ("far", too_far_apart)], scene)
}

pub fn steps_of(input: Str, options: Str = "") -> Text {
  result = run_command("- --steps {options}", input: input)
  expect result.exit_code == 0 and result.stderr == ""
  result.stdout
}

test "the steps are listed with their numbers" with scenarios {
  listing = """
    1. Start with point A.
    2. Start with point B.
    3. Put the needle on A, open the compass to B and draw an arc of circle c.
    4. Keep the width BA, put the needle on B and draw an arc of circle d.
    5. Mark C where circle c and circle d meet, at the upper point.
    6. Draw the segment from A to C.

    """
  with_tool(() => {
    expect run_command("in --steps") == CommandResult { stdout: listing }
    expect run_command("- --steps -o out", input: triangle) == CommandResult {}
    expect read_file("out") == listing
  })
}

test "the animation repeats unless it's told not to, at the speed that's asked" with scenarios {
  with_tool(() => {
    seconds = run_command("in").stdout.split_text(`dur="`).get(1)?.cut('s').0.to_float()
      else panic("no dur")
    expect run_command("in").stdout.contains("repeatCount")
    fast = run_command("in --once --speed 2").stdout
    expect fast.contains("dur=\"{seconds / 2.0}s\"") and not fast.contains("repeatCount")
    expect run_command("in --speed {each("0", "-1", "nan")}").exit_code == 2
  })
}

test "a file with no steps is refused" with scenarios {
  with_tool(() => {
    expect run_command("-", input: "# Later")
      == CommandResult { exit_code: 1, stderr: "compass: - has no steps to draw\n" }
  })
}

test "methods can come from other files, which a stop inside them names" with scenarios {
  with_tool(() => {
    write_file("lib", "method join(A, B) \{\nsegment(A, B)\n}")
    result = run_command("- -m lib --steps", input: "A = point(0, 0)\njoin(A, A)")
    expect result.stderr
      == "compass: lib:2: stopped at step 2: A and A are at the same place (in join, used at -:2)\n"
    expect run_command("in -m far").stderr
      == "compass: far:1: a file of methods can't have steps of its own\n"
    expect run_command("in -m lib -o lib").exit_code == 2
  })
}

test "a mistake in the text writes nothing" with scenarios {
  with_tool(() => {
    expect run_command("- -o out", input: "line(A, B)")
      == CommandResult { exit_code: 1, stderr: "compass: -:1: A hasn't been constructed yet\n" }
    expect read_file("out") is none
  })
}

test "trouble with files has its own exit codes" with scenarios {
  with_tool(() => {
    expect run_command("x")
      == CommandResult { exit_code: 2, stderr: "compass: \"x\": no such file or folder\n" }
    expect run_command("in -o ./in")
      == CommandResult { exit_code: 2, stderr: "compass: the output would overwrite in\n" }
    expect run_command("in -o missing/out").exit_code == 3
  })
}

const around = """
  method around(O, A) -> k \{
    keep k = circle(O, A)
  }
  method ring(O, A) -> r \{
    r = around(O, A)
  }
  method opposite(O, A) -> B \{
    k = around(O, A)
    l = line(O, A)
    B = intersect(k, l)
  }
  O = point(0, 0)
  A = point(3, 0)
  """

test "a result that its method keeps is drawn whole, unless a caller makes it a helper"
    with scenarios {
  start = "1. Start with point O.\n2. Start with point A."
  rest = "l = line(O, A)\nB = intersect(k, l)"
  end = "4. Draw line l through O and A.\n5. Mark B where circle k and line l meet."
  with_tool(() => {
    expect steps_of("{around}\nk = ring(O, A)\n{rest}") == """
      {start}
      Ring (O, A)
        Around (O, A)
          3. Put the needle on O, open the compass to A and draw circle k.
      {end}

      """
    expect steps_of("{around}\nhelper k = around(O, A)\n{rest}") == """
      {start}
      Around (O, A)
        3. Put the needle on O, open the compass to A and draw an arc of circle k.
      {end}

      """
    expect steps_of("{around}\nB = opposite(O, A)") == """
      {start}
      Opposite (O, A)
        Around (O, A)
          3. Put the needle on O, open the compass to A and draw an arc.
        4. Draw the line through O and A.
        5. Mark B where the circle about O and line OA meet.

      """
  })
}

test "a lone CR ends a comment, in a construction or a file of methods" with scenarios {
  with_tool(() => {
    expect steps_of("A = point(0, 0)\r\nB = point(4, 0) # the base\rsegment(A, B)\r")
      == "1. Start with point A.\n2. Start with point B.\n3. Draw the segment from A to B.\n"
    write_file("lib", "# Shared\rmethod join(A, B) \{\rsegment(A, B)\r}")
    expect run_command("- -m lib --steps", input: "A = point(0, 0)\njoin(A, A)").stderr
      .starts_with("compass: lib:3: stopped at step 2")
  })
}

test "empty braces are refused, in words that say what's wrong" with scenarios {
  with_tool(() => {
    expect run_command("- --steps", input: "A = point(0, 0)\nB = point(4, 0) \"Mark \{} next.\"\n")
      == CommandResult { exit_code: 1, stderr: "compass: -:2: empty braces need a label\n" }
  })
}

test "a caption can't send control characters to the terminal" with scenarios {
  with_tool(() => {
    expect steps_of("A = point(0, 0) \"Start\twith\u{1b}[2J \{A}.\"\n")
      == "1. Start with\u{fffd}[2J A.\n"
  })
}

test "given points that are too far from the origin are a mistake in the text" with scenarios {
  input = """
    A = point(1000000000.1, 0)
    B = point(1000000000.2, 0)
    C = point(1000000000.3, 0)
    {each("c = circle(A, B)\nd = circle(C, A, B)", "c = circle(A, B, C)\nd = circle(C, B)")}
    P = intersect(c, d)
    """
  with_tool(() => {
    result = run_command("- {each("--steps", "--to 1", "--to 99", "-o out")}", input: input)
    expect result.exit_code == 1 and result.stdout == "" and read_file("out") is none
    expect result.stderr.starts_with("compass: -:1: A is too far from (0, 0)")
  })
}

test "thirty methods that each use the next twice are too long, whichever steps are chosen"
    with scenarios {
  var input = "A = point(0, 0)\nB = point(1, 0)\nm30(A, B)\n"
  input.add("method m0(A, B) \{\n{each("segment(A, B)", "")}\n}\n")
  for level in 0..30 {
    input.add("method m{level + 1}(A, B) \{\nm{level}(A, B)\nm{level}(A, B)\n}\n")
  }

  with_tool(() => {
    expect run_command("- {each("--steps", "--to 1")}", input: input) == CommandResult {
      exit_code: 1,
      stderr: "compass: -:3: the construction is too long: the limit is 100,000 uses of methods\n",
    }
  })
}
