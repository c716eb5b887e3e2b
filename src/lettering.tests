fn wrapped(text: Str, width: F64) -> List<Text> { Column { width, font_size: 10.0 }.wrap(text) }

test "long text is wrapped" {
  expect wrapped("one two  three", 50) == ["one two", "three"]
  expect wrapped("a 平行線を引く", 30) == ["a", "平行線", "を引く"]
  expect wrapped("", 50) == []
}

test "capitals take more room" { expect wrapped("ONE TWO", 50) == ["ONE", "TWO"] }
