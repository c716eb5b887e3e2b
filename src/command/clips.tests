// Choosing steps with --from and --to.
import server/scenarios { CommandResult, read_file, run_command }
import ../main { steps_of, triangle, with_tool }

const lesson = """
  method triangle(A, B, C) "Draw the triangle \{A}\{B}\{C}" \{
    segment(A, B)
    segment(B, C)
    segment(C, A)
  }
  method setting(A, B, C) "Set the scene" \{
    triangle(A, B, C)
  }
  method bisector(A, B) -> l "Bisect \{A}\{B}" \{
    c = circle(A) over half A B
    d = circle(B) like c
    P, Q = intersect(c, d)
    l = line(P, Q)
  }
  A = point(0, 0)
  B = point(6, 0)
  C = point(2, 4)
  setting(A, B, C)
  l = bisector(A, B)
  m = bisector(B, C)
  O = intersect(l, m)
  k = circle(O, A)
  """

test "only the chosen steps are listed, under the headings that they're in" with scenarios {
  with_tool(() => {
    expect steps_of(lesson, "--from 12 --to 16") == """
      Bisect BC
        12. Open the compass to more than half of BC, put the needle on B and draw 2 arcs.
        13. Keep the width of the circle about B, put the needle on C and draw 2 arcs.
        14. Mark P₂ where the circles about B and C meet.
        15. Mark Q₂ where the circles about B and C meet, other than P₂.
        16. Draw line m through P₂ and Q₂.

      """
    expect steps_of(lesson, "--from 5 --to 5") == """
      Set the scene
        Draw the triangle ABC
          5. Draw the segment from B to C.

      """
  })
}

test "a clip starts at the first step, or ends at the last, unless it's told otherwise"
    with scenarios {
  with_tool(() => {
    expect steps_of(lesson, "--to 4") == """
      1. Start with point A.
      2. Start with point B.
      3. Start with point C.
      Set the scene
        Draw the triangle ABC
          4. Draw the segment from A to B.

      """
    expect steps_of(lesson, "--from 17") == """
      17. Mark O where line l and line m meet.
      18. Put the needle on O, open the compass to A and draw circle k.

      """
  })
}

test "a clip says where it's continued, unless it ends on the last step" with scenarios {
  with_tool(() => {
    expect run_command("- --from 7 --to 11 --once -o clip.svg", input: lesson) == CommandResult {}
    svg = read_file("clip.svg") else panic("the clip is saved")
    expect svg.contains(">To be continued at step 12.<") and not svg.contains("is complete")
    expect svg.count(`class="number"`) == 5 and svg.count(">of 18<") == 5

    ending = run_command("- --from 18", input: lesson).stdout
    expect ending.contains("is complete, in 18 steps.") and not ending.contains("continued")
  })
}

test "a clip repeats unless it's told not to, at the speed that's asked" with scenarios {
  with_tool(() => {
    plain = run_command("in --from 3 --to 4").stdout
    seconds = plain.split_text(`dur="`).get(1)?.cut('s').0.to_float() else panic("no dur")
    expect run_command("in --from 3 --to 4 --once --speed 2").stdout
      == plain
        .replace(`repeatCount="indefinite"`, `fill="freeze"`)
        .replace("dur=\"{seconds}s\"", "dur=\"{seconds / 2.0}s\"")
    expect plain.contains("repeatCount")
  })
}

test "choosing every step changes nothing" with scenarios {
  (file, last) = each(("in", 6), ("far", 7))
  command = "{file}{each("", " --steps")}"
  all_steps = each("--from 1", "--to {last}", "--from 1 --to {last}")
  with_tool(() => {
    expect run_command("{command} {all_steps}") == run_command(command)
  })
}

test "a number that isn't a step's is a bad option, and nothing is written" with scenarios {
  (options, words) = each(
    ("--from 12 --to 19", "compass: the construction has only 18 steps\n"),
    ("--from 19", "only 18 steps"),
    ("--to 9223372036854775807 --steps", "only 18 steps"),
    ("--from 7 --to 6", "--from is greater than --to"),
    ("--from 0", "from 1 up"),
    ("--to -1", "from 1 up"),
    ("--to 2.5", "--to"),
    ("--from two", "--from"),
    ("--from=", "--from"),
    ("--to 99999999999999999999", "--to"),
  )

  with_tool(() => {
    result = run_command("- {options}{each("", " -o out")}", input: lesson)
    expect result.exit_code == 2 and result.stdout == "" and result.stderr.contains(words)
    expect read_file("out") is none
  })
}

test "the last step is the last that's written, even after a stop" with scenarios {
  with_tool(() => {
    expect run_command("far --to 8")
      == CommandResult { exit_code: 2, stderr: "compass: the construction has only 7 steps\n" }
    expect run_command("- --from 2", input: "A = point(0, 0)").stderr.ends_with("only 1 step\n")
  })
}

test "a stop is reported, though the chosen steps come before it" with scenarios {
  input = """
    A = point(0, 0)
    B = point(6, 0)
    s = segment(A, B)
    M = point(s) at 0.25
    c = circle(A, M)
    d = circle(B) like c
    P = intersect(c, d) upper
    segment(A, P)
    """
  with_tool(() => {
    expect run_command("- --from 2 --to 3 --steps", input: input) == CommandResult {
      exit_code: 1,
      stdout: "2. Start with point B.\n3. Draw segment s from A to B.\n",
      stderr: "compass: -:7: stopped at step 7: circle c and circle d don't meet\n",
    }
  })
}

test "a clip shows a stop only if it's chosen, and nothing is written after one" with scenarios {
  stopped = CommandResult {
    exit_code: 1,
    stderr: "compass: far:7: stopped at step 6: circle c and circle d don't meet\n",
  }

  with_tool(() => {
    expect run_command("far --to 5 -o out") == stopped
    before = read_file("out") else panic("the clip is saved")
    expect before.contains("To be continued at step 6.") and not before.contains("stops here")

    expect run_command("far --from 7 -o out{each("", " --steps")}") == stopped
    expect read_file("out") == before
    expect run_command("far --from 7") == stopped and run_command("far --from 6 --steps") == stopped

    expect run_command("far {each("--to 6", "--from 6", "--from 6 --to 6")} -o out") == stopped
    at_stop = read_file("out") else panic("the clip is saved")
    expect at_stop.contains("stops here") and not at_stop.contains("continued")
  })
}
