// These tests run the real main on a simulated machine, to try its options and its files. Those in
// command/ do the same for the other rules, with a file for each subject.
import server/scenarios { CommandResult, read_file, run_command }

pub const triangle = """
  A = point(0, 0)
  B = point(4, 0)
  c = circle(A, B)
  d = circle(B, A)
  C = intersect(c, d) upper
  segment(A, C)
  """

const too_far_apart = """
  A = point(0, 0)
  B = point(1, 0)
  C = point(5, 0)

  c = circle(A, B)
  d = circle(C, A, B)
  P = intersect(c, d) upper
  segment(A, P)
  """

// The machine has `triangle` in the file "in", and `too_far_apart` in "far".
pub fn with_tool(scene: fn()) {
  scenarios.run(main, autostart: false, files: [("in", triangle), ("far", too_far_apart)], scene)
}

pub fn steps_of(input: Str, options: Str = "") -> Text {
  result = run_command("- --steps {options}", input: input)
  expect result.exit_code == 0 and result.stderr == ""
  result.stdout
}

test "the steps are listed with their numbers" with scenarios {
  listing = """
    1. Start with point A.
    2. Start with point B.
    3. Put the needle on A, open the compass to B and draw an arc of circle c.
    4. Keep the width BA, put the needle on B and draw an arc of circle d.
    5. Mark C where circle c and circle d meet, at the upper point.
    6. Draw the segment from A to C.

    """
  with_tool(() => {
    expect run_command("in --steps") == CommandResult { stdout: listing }
    expect run_command("- --steps -o out", input: triangle) == CommandResult {}
    expect read_file("out") == listing
  })
}

test "the animation repeats unless it's told not to, at the speed that's asked" with scenarios {
  with_tool(() => {
    seconds = run_command("in").stdout.split_text(`dur="`).get(1)?.cut('s').0.to_float()
      else panic("no dur")
    expect run_command("in").stdout.contains("repeatCount")
    fast = run_command("in --once --speed 2").stdout
    expect fast.contains("dur=\"{seconds / 2.0}s\"") and not fast.contains("repeatCount")
    expect run_command("in --speed {each("0", "-1", "nan")}").exit_code == 2
  })
}

test "trouble with files has its own exit codes" with scenarios {
  with_tool(() => {
    expect run_command("x")
      == CommandResult { exit_code: 2, stderr: "compass: \"x\": no such file or folder\n" }
    expect run_command("in -o ./in")
      == CommandResult { exit_code: 2, stderr: "compass: the output would overwrite in\n" }
    expect run_command("in -o missing/out").exit_code == 3
  })
}

const readme: Str = embed "../README.md"
const first_lesson: Str = embed "../examples/midpoint.geo"

test "README.md's first lesson is the example, and prints what's shown" with scenarios {
  expect readme.contains("```\n{first_lesson}```")
  with_tool(() => { expect readme.contains("```\n{steps_of(first_lesson)}```") })
}
