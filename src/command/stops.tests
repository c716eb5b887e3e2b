// Steps that can't be done.
import server/scenarios { CommandResult, read_file, run_command, write_file }
import ../main { with_tool }

test "shapes that miss stop the construction at that numbered step" with scenarios {
  with_tool(() => {
    result = run_command("far --steps")
    expect result.exit_code == 1
    expect result.stderr == "compass: far:7: stopped at step 6: circle c and circle d don't meet\n"
    expect result.stdout.lines().size == 5
  })
}

test "the animation of a construction that stops ends at that step" with scenarios {
  with_tool(() => {
    expect run_command("far -o out").exit_code == 1
    svg = read_file("out") else panic("the animation is saved")
    expect svg.contains("The construction stops here: circle c and circle d don")
    expect svg.contains("step-5") and not svg.contains("point-6") and not svg.contains("step-7")
  })
}

test "a point past the end of a ray stops the construction" with scenarios {
  input = """
    A = point(0, 0)
    B = point(4, 3)
    r = ray(A, B)
    P = point(r) at 2
    Q = point(r) at -0.5
    """
  listing = """
    1. Start with point A.
    2. Start with point B.
    3. Draw ray r from A through B.
    4. Mark any point P on ray r.

    """
  with_tool(() => {
    expect run_command("- --steps", input: input) == CommandResult {
      exit_code: 1,
      stdout: listing,
      stderr: "compass: -:5: stopped at step 5: Q would be off ray r\n",
    }
  })
}

test "a stop in a shared method names each use that led to it" with scenarios {
  lesson = """
    A = point(0, 0)
    B = point(4, 0)
    C = point(1, 1)
    D = point(0, 4)
    X = diagonals(A, B, C, D)
    """
  shared = """
    method cross(A, B, C, D) -> X \{
      s = segment(A, B)
      t = segment(C, D)
      X = intersect(s, t)
    }
    method diagonals(A, B, C, D) -> X "Join the corners" \{
      X = cross(A, C, B, D)
    }
    """
  listing = """
    1. Start with point A.
    2. Start with point B.
    3. Start with point C.
    4. Start with point D.
    Join the corners
      Cross (A, C, B, D)
        5. Draw the segment from A to C.
        6. Draw the segment from B to D.

    """
  reason = "segment AC and segment BD don't meet, though they would if extended"
  trail = "(in cross, used at shared.geo:7; in diagonals, used at lesson.geo:5)"
  with_tool(() => {
    write_file("lesson.geo", lesson)
    write_file("shared.geo", shared)
    expect run_command("lesson.geo --methods shared.geo --steps") == CommandResult {
      exit_code: 1,
      stdout: listing,
      stderr: "compass: shared.geo:4: stopped at step 7: {reason} {trail}\n",
    }
  })
}

test "shapes that overlap stop a lesson, even after a try at saving over it" with scenarios {
  lesson = """
    A = point(0, 0)
    B = point(4, 0)
    C = point(8, 0)
    s = segment(A, C)
    r = ray(B, C)
    P = intersect(s, r)
    """
  listing = """
    1. Start with point A.
    2. Start with point B.
    3. Start with point C.
    4. Draw segment s from A to C.
    5. Draw ray r from B through C.

    """
  reason = "segment s and ray r overlap, so they have no single intersection"
  with_tool(() => {
    write_file("lesson.geo", lesson)
    expect run_command("lesson.geo -o ./lesson.geo")
      == CommandResult { exit_code: 2, stderr: "compass: the output would overwrite lesson.geo\n" }
    expect run_command("lesson.geo --steps") == CommandResult {
      exit_code: 1,
      stdout: listing,
      stderr: "compass: lesson.geo:6: stopped at step 6: {reason}\n",
    }
  })
}
