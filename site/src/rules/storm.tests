pub fn keyframe(
  minute: Minute,
  x: Int,
  y: Int,
  radius: Radius = 200,
  peak: Wind = 100,
) -> Keyframe {
  Keyframe { minute, eye: Spot { x, y }, radius, peak }
}

pub fn storm_of(keyframes: [Keyframe]) -> Storm {
  var made = Storm(keyframes[0])
  for each_keyframe in keyframes { made.set(each_keyframe) }
  made
}

fn minutes_of(storm: Storm) -> List<Int> { storm.keyframes.map(it => Int(it.minute)) }

test "the storm moves and grows evenly between keyframes, and stands still outside them" {
  storm = storm_of([keyframe(100, 800, 400, 100, 80), keyframe(200, 400, 200, 300, 160)])
  expect storm.keyframe_at(125) == keyframe(125, 700, 350, 150, 100)
  expect storm.keyframe_at(0) == keyframe(0, 800, 400, 100, 80)
  expect storm.keyframe_at(480) == keyframe(480, 400, 200, 300, 160)
}

test "a keyframe replaces one at the same minute" {
  storm = storm_of([keyframe(90, 1, 1), keyframe(30, 2, 2), keyframe(90, 3, 3)])
  expect storm.keyframes == [keyframe(30, 2, 2), keyframe(90, 3, 3)]
}

test "a keyframe stops short of its neighbors" {
  var storm = storm_of([keyframe(10, 0, 0), keyframe(20, 0, 0), keyframe(30, 0, 0)])
  storm.retime(1, 400)
  storm.retime(0, -5)
  storm.retime(2, 999)
  expect minutes_of(storm) == [0, 29, 480]
}

test "the last keyframe can't be removed" {
  var storm = storm_of([keyframe(10, 0, 0), keyframe(20, 0, 0)])
  storm.remove(0)
  storm.remove(0)
  expect minutes_of(storm) == [20]
}

test "a weaker wind reaches farther" {
  shape = keyframe(0, 0, 0, radius: 200, peak: 100).shape()
  expect [shape.reach_of(25), shape.reach_of(100), shape.reach_of(101)] == [150.0, 0.0, none]
}
