// Steps that can't be done.
import server/scenarios { CommandResult, read_file, run_command }
import ../main { with_tool }

test "shapes that miss stop the construction at that numbered step" with scenarios {
  with_tool(() => {
    result = run_command("far --steps")
    expect result.exit_code == 1
    expect result.stderr == "compass: far:7: stopped at step 6: circle c and circle d don't meet\n"
    expect result.stdout.lines().size == 5
  })
}

test "the animation of a construction that stops ends at that step" with scenarios {
  with_tool(() => {
    expect run_command("far -o out").exit_code == 1
    svg = read_file("out") else panic("the animation is saved")
    expect svg.contains("The construction stops here: circle c and circle d don")
    expect svg.contains("step-5") and not svg.contains("point-6") and not svg.contains("step-7")
  })
}

test "a point past the end of a ray stops the construction" with scenarios {
  input = """
    A = point(0, 0)
    B = point(4, 3)
    r = ray(A, B)
    P = point(r) at 2
    Q = point(r) at -0.5
    """
  listing = """
    1. Start with point A.
    2. Start with point B.
    3. Draw ray r from A through B.
    4. Mark any point P on ray r.

    """
  with_tool(() => {
    expect run_command("- --steps", input: input) == CommandResult {
      exit_code: 1,
      stdout: listing,
      stderr: "compass: -:5: stopped at step 5: Q would be off ray r\n",
    }
  })
}
