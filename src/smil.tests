test "a track is stretched over the whole animation, without needless keyframes" {
  var track = Track.new(0.0)
  track.change(Span { start: 100, end: 200 }, 0.0)
  track.change(Span { start: 250, end: 500 }, 1.0 / 3.0)
  playback = Playback { span: Span { start: 0, end: 1000 }, speed: 2.0, repeats: false }
  text = playback.animate(:opacity, track, it => [it]).into_text()
  expect text.contains(`dur="0.5s" fill="freeze"`)
  expect text.contains(`values="0;0;0.333;0.333" keyTimes="0;0.25;0.5;1"`)
  expect text.count(easing) == 3
}

test "a playback that starts late opens on the value that the track has by then" {
  var track = Track.new(0.0)
  track.change(Span { start: 100, end: each(200, 1000) }, 1.0)
  playback = Playback { span: Span { start: 1000, end: 2000 }, speed: 1.0, repeats: true }
  expect playback
    .animate(:opacity, track, it => [it])
    .into_text()
    .contains(`values="1;1" keyTimes="0;1"`)

  track.change(Span { start: 1250, end: 1500 }, 0.0)
  text = playback.animate(:opacity, track, it => [it]).into_text()
  expect text.contains(`dur="1s"`) and text.contains(`values="1;1;0;0" keyTimes="0;0.25;0.5;1"`)
}

expect number(-0.0001) == "0" and number(12.5) == "12.5"
