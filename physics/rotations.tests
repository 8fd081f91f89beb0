import random
import ./moments { Mat3 }

fn expect_round_trip(turn: Quat) {
  rotation = Mat3.from_quat(normalized(turn) else return)
  found = onto([rotation.x, rotation.y, rotation.x.cross(rotation.y)])
  expected = Quat.from_mat3(rotation) else panic("it's a rotation")

  // A quaternion and its negative are the same rotation.
  expect [1.0, -1.0].any(sign => {
    [0, 1, 2, 3].all(i => (found.parts[i] - sign * expected.parts[i]).abs() < 1e-14)
  })
}

test "a frame gives the same rotation as Quat.from_mat3" (seed: u32) {
  var rng = random.new(seed)
  var turn = Quat.identity()
  for edit part in turn.parts { part = rng.float() - 0.5 }
  expect_round_trip(turn)
}

test "half turns, and turns whose parts tie or nearly vanish, come back too" {
  values = [-1.0, 0.0, 1e-9, 1.0]
  expect_round_trip(Quat { parts: [each(values), each(values), each(values), each(values)] })
}
