// How a construction's text is read, and when it's refused.
import server/scenarios { CommandResult, read_file, run_command, write_file }
import ../main { steps_of, with_tool }

test "a file with no steps is refused" with scenarios {
  with_tool(() => {
    expect run_command("-", input: "# Later")
      == CommandResult { exit_code: 1, stderr: "compass: - has no steps to draw\n" }
  })
}

test "a mistake in the text writes nothing" with scenarios {
  with_tool(() => {
    expect run_command("- -o out", input: "line(A, B)")
      == CommandResult { exit_code: 1, stderr: "compass: -:1: A hasn't been constructed yet\n" }
    expect read_file("out") is none
  })
}

test "a lone CR ends a comment, in a construction or a file of methods" with scenarios {
  with_tool(() => {
    expect steps_of("A = point(0, 0)\r\nB = point(4, 0) # the base\rsegment(A, B)\r")
      == "1. Start with point A.\n2. Start with point B.\n3. Draw the segment from A to B.\n"
    write_file("lib", "# Shared\rmethod join(A, B) \{\rsegment(A, B)\r}")
    expect run_command("- -m lib --steps", input: "A = point(0, 0)\njoin(A, A)").stderr
      .starts_with("compass: lib:3: stopped at step 2")
  })
}

test "empty braces are refused, in words that say what's wrong" with scenarios {
  with_tool(() => {
    expect run_command("- --steps", input: "A = point(0, 0)\nB = point(4, 0) \"Mark \{} next.\"\n")
      == CommandResult { exit_code: 1, stderr: "compass: -:2: empty braces need a label\n" }
  })
}

test "a caption can't send control characters to the terminal" with scenarios {
  with_tool(() => {
    expect steps_of("A = point(0, 0) \"Start\twith\u{1b}[2J \{A}.\"\n")
      == "1. Start with\u{fffd}[2J A.\n"
  })
}

test "given points that are too far from the origin are a mistake in the text" with scenarios {
  input = """
    A = point(1000000000.1, 0)
    B = point(1000000000.2, 0)
    C = point(1000000000.3, 0)
    {each("c = circle(A, B)\nd = circle(C, A, B)", "c = circle(A, B, C)\nd = circle(C, B)")}
    P = intersect(c, d)
    """
  with_tool(() => {
    result = run_command("- {each("--steps", "--to 1", "--to 99", "-o out")}", input: input)
    expect result.exit_code == 1 and result.stdout == "" and read_file("out") is none
    expect result.stderr.starts_with("compass: -:1: A is too far from (0, 0)")
  })
}

test "given points at one place can be far from the origin, however they're written"
    with scenarios {
  input = """
    A = point(5000000000, 0)
    B = point(05000000000.00, -0.0)
    """
  listing = """
    1. Start with point A.
    2. Start with point B.

    """
  with_tool(() => { expect steps_of(input) == listing })
}

test "thirty methods that each use the next twice are too long, whichever steps are chosen"
    with scenarios {
  var input = "A = point(0, 0)\nB = point(1, 0)\nm30(A, B)\n"
  input.add("method m0(A, B) \{\n{each("segment(A, B)", "")}\n}\n")
  for level in 0..30 {
    input.add("method m{level + 1}(A, B) \{\nm{level}(A, B)\nm{level}(A, B)\n}\n")
  }

  with_tool(() => {
    expect run_command("- {each("--steps", "--to 1")}", input: input) == CommandResult {
      exit_code: 1,
      stderr: "compass: -:3: the construction is too long: the limit is 100,000 uses of methods\n",
    }
  })
}
