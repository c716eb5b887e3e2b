import ./figure { construct }
import ./helpers { plan_of, two_points }

fn ending_after(end: Size, text: Str) -> Ending {
  plan = plan_of(text)
  Clip { first: 0, end }.ending(plan, construct(plan))
}

test "a clip is to be continued, unless it reaches the last step or a stop" {
  expect ending_after(1, two_points) == :continued(1)
  expect ending_after(2, two_points) == :complete

  stopping = "{two_points}; line(A, A); line(A, B)"
  expect ending_after(2, stopping) == :continued(2)
  expect ending_after(each(3, 4), stopping) == :stopped(:same_point(0, 0))
}
