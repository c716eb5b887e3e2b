const degree = turn / 360

fn trimmed(degrees: [Int], margin: Int) -> List<(Int, Int)> {
  trim(degrees.map(it => Angle(it * degree)), margin * degree)
    .map(arc => (arc.start / degree, arc.end / degree))
}

test "far crossings get an arc each, and near ones share" {
  expect trimmed([], 10) == []
  expect trimmed([300, 60], 10) == [(50, 70), (290, 310)]
  expect trimmed([60, 90, 60], 10) == [(50, 100)]
  expect trimmed([60, 91], 10) == [(50, 70), (81, 101)]
}

test "arcs join across zero, and can close the circle" {
  expect trimmed([355, 180, 5], 10) == [(-15, 15), (170, 190)]
  expect trimmed([0, 90, 180, 270], 30) == [(0, 360)]
}

type Degrees = Int where 0 <= it < 360
type Spread = Int where 1 <= it <= 45

test "ink goes only near a crossing, and never twice over one spot" (
  crossings: List<Degrees>,
  margin: Spread,
) {
  arcs = trimmed(crossings.map(it => Int(it)), margin)
  for spot in 0..360 {
    coats =
      arcs.sum(((start, end)) => [spot - 360, spot, spot + 360].count(it => start <= it < end))
    nearest = crossings.map(it => min((it - spot).abs(), 360 - (it - spot).abs())).min() else 360
    expect coats <= 1
    if nearest < margin { expect coats == 1 }
    if 2 * nearest > 3 * margin { expect coats == 0 }
  }
}
