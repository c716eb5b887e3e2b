import ./motion { Span }

test "a track is stretched over the whole animation, without needless keyframes" {
  var track = Track.new(0.0)
  track.change(Span { start: 100, end: 200 }, 0.0)
  track.change(Span { start: 250, end: 500 }, 1.0 / 3.0)
  playback = Playback { length: 1000, speed: 2.0, repeats: false }
  text = playback.animate(:opacity, track, it => [it]).into_text()
  expect text.contains(`dur="0.5s" fill="freeze"`)
  expect text.contains(`values="0;0;0.333;0.333" keyTimes="0;0.25;0.5;1"`)
  expect text.count(easing) == 3
}

expect number(-0.0001) == "0" and number(12.5) == "12.5"
