// A tie on a sheet goes away from zero, even if it was computed as a little less.

import mass { Part, measure }
import math { tau }
import random
import vectors { vec3 }
import /physics/digits as significant { rounded }
import ./helpers { group, turn_about }

fn diagonal_of(parts: [Part], digits: Int) -> [F64; 3] {
  sheet = measure(parts).to_data_sheet(digits)
  [sheet.xx, sheet.yy, sheet.zz]
}

fn cube_at(x: F64, density: F64) -> Part {
  Part { shape: :box(1.0, 1.0, 1.0), density, at: vec3(x, 0.0, 0.0) }
}

test "a rotor's moments of 245, 245 and 485 all go up" {
  turns = [0.0, 1.0, 2.0].map(third => turn_about(vec3(0.0, 0.0, 1.0), tau * third / 3.0))
  expect diagonal_of(turns.map(turn => group([cube_at(4.0, 10.0)], turn)), 2)
    == [250.0, 250.0, 490.0]
}

test "a moment of 14.5 goes up, whatever the order of the parts" {
  var row = [0.0, 1.0, 5.0].map(x => cube_at(x, 1.0))
  row.swap(0, each(0..3))
  row.swap(1, each(1..3))
  expect diagonal_of(row, 2) == [0.5, 15.0, 15.0]
}

test "a lone box's tie goes up" {
  expect diagonal_of([Part { shape: :box(4.0, 3.0, 1.0), mass: 6.0 }], 2) == [5.0, 8.5, 13.0]
  expect diagonal_of([Part { shape: :box(0.24, 0.02, 0.07), density: 2700.0 }], 3)
    == [0.000401, 0.00473, 0.00438]
}

test "a mass of 12.4999999999 isn't near enough to a tie" {
  expect measure([Part { shape: :sphere(1.0), mass: 12.4999999999 }]).to_data_sheet(2).mass == 12.0
}

// The sides are whole and the mass is a multiple of 3, so the moments are whole quarters. The sides
// are so alike that no entry has to move.
test "a box's sheet is its exact moments rounded, however it's sliced and listed" (seed: u32) {
  var rng = random.new(seed)
  [x, y, z, third] = [0; 4].map(_ => F64(6 + rng.below(7))) else panic("there are four")
  count = 1 + rng.below(7)
  var slices = List.filled_by(count, i => Part {
    shape: :box(x / F64(count), y, z),
    mass: 3.0 * third / F64(count),
    at: vec3(x * F64(i) / F64(count), 0.0, 0.0),
  })

  rng.shuffle(edit slices)
  exact = [y * y + z * z, x * x + z * z, x * x + y * y].map(squares => third * squares / 4.0)
  for digits in 2..=10 {
    for i, moment in diagonal_of(slices, digits) { expect rounded(exact[i], digits) == moment }
  }
}
