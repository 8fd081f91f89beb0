// A rounded sheet has to be one that a real body could have.

import mass { Mat3, Part, Properties, Quat, measure }
import math { pi }
import random { Rng }
import vectors { vec3 }
import /physics/digits as significant { rounded }
import ./helpers { entries_on, printed_digits, random_point, random_turn, turn_about }

const up = vec3(0.0, 0.0, 1.0)

fn rod(degrees: F64) -> Properties {
  turn = turn_about(up, degrees.to_radians())
  measure([Part { shape: :box(1.0, 0.005, 0.005), density: 2700.0, turn }])
}

test "a rod's entry moves one step if the nearest would give it a negative moment" {
  expect entries_on(rod(30.0).to_data_sheet(4))
    == [0.001406, 0.004219, 0.005625, -0.002435, 0.0, 0.0]
  expect entries_on(rod(30.0).to_data_sheet(6))
    == [0.0014065, 0.00421893, 0.00562514, -0.00243564, 0.0, 0.0]
}

test "a rod is refused if no moves make its sheet real" {
  expect rod(5.0).to_data_sheet(3) fails :too_few_digits
  expect entries_on(rod(5.0).to_data_sheet(4))
    == [4.301e-5, 0.005582, 0.005625, -0.0004884, 0.0, 0.0]
}

test "a plate's largest moment moves down if it would exceed the sum of the others" {
  plate = measure([Part { shape: :box(1.0, 1.0, 0.002), mass: 1.0 }])
  (digits, across, most) = each((3, 0.0833, 0.166), (2, 0.083, 0.16), (1, 0.08, 0.1))
  expect entries_on(plate.to_data_sheet(digits)) == [across, across, most, 0.0, 0.0, 0.0]
}

// At the limit, the largest moment is half the trace plus half the excess. No moment is above that
// if taking the tensor from it leaves a matrix whose pivots are all positive.
fn has_excess_below(entries: [F64; 6], limit: F64) -> Bool {
  [xx, yy, zz, xy, xz, yz] = entries
  ceiling = (xx + yy + zz) / (2.0 - limit)
  first = ceiling - xx
  second = ceiling - yy - xy * xy / first
  coupling = yz + xy * xz / first
  first > 0.0 and second > 0.0 and ceiling - zz - xz * xz / first > coupling * coupling / second
}

// The limit is 1e-12. These are on each side of it, by what this file's own rounding needs.
const just_over = 1.002e-12
const just_under = 0.998e-12

// Some turns leave entries that are 0 or of equal size, and a slight one leaves dust.
fn random_tilt(edit rng: Rng) -> Quat {
  match rng.below(5) {
    0 => turn_about(up, pi / 4.0 * F64(rng.below(8)))
    1 => turn_about(up, 7.0 * rng.float())
    2 => turn_about(vec3(1.0, -1.0, 0.0), 7.0 * rng.float())
    3 => turn_about(random_point(edit rng), 3e-6 * rng.float())
    else => random_turn(edit rng)
  }
}

// A rod, a strip or a square plate, whose length is `slenderness` times its thickness.
fn thin_body(edit rng: Rng, slenderness: F64) -> Properties {
  length = F64(10.0).pow(rng.float())
  thickness = length / slenderness
  width = [thickness, length / slenderness.pow(rng.float()), length][rng.below(3)]
  measure([Part { shape: :box(length, width, thickness), mass: 1.0, turn: random_tilt(edit rng) }])
}

test "every sheet is a real body's, with no more digits than were asked for" (seed: u32) {
  var rng = random.new(seed)
  body = thin_body(edit rng, F64(10.0).pow(9.0 * rng.float()))
  for digits in 1..=15 {
    sheet = body.to_data_sheet(digits) catch :too_few_digits { continue }
    expect has_excess_below(entries_on(sheet), just_over)
    expect entries_on(sheet).all(entry => printed_digits(entry) <= digits)
  }
}

// Past a million to 1, setting dust to 0 can take more than the part has to spare.
test "3 digits do at 10 to 1, and 2 more for each factor of ten, up to a million" (seed: u32) {
  var rng = random.new(seed)
  for digits in 1..=13 {
    body = thin_body(edit rng, F64(10.0).pow(F64(digits - 1) / 2.0))
    for more in digits..=15 { expect body.to_data_sheet(more) succeeds }
  }
}

test "15 digits are enough for any part" (seed: u32) {
  var rng = random.new(seed)
  for _ in 0..50 {
    expect has_excess_below(entries_on(thin_body(edit rng, 1e9).to_data_sheet(15)), just_over)
  }
}

// The entry, and the numbers next to it. It rounds ever larger changes until one shows.
fn within_a_step(entry: F64, digits: Int) -> List<F64> {
  if entry == 0.0 { return [0.0] }

  var choices: List<F64> = [entry]
  for sign in [-1.0, 1.0] {
    var change = entry.abs() * F64.from_decimal(1, -1 - digits)
    while rounded(entry + sign * change, digits) == entry { change *= 1.5 }
    choices.push(rounded(entry + sign * change, digits) else panic("it's finite"))
  }

  choices
}

// Every sheet that moving the nearest entries may give, with how many of them it moves.
fn reachable(body: Properties, digits: Int) -> List<([F64; 6], Int)> {
  (Mat3 { x, y, z }, dust) = (body.inertia, 1e-12 * body.principal_moments[2])
  exact =
    [x.x, y.y, z.z] + [x.y, x.z, y.z].map(entry => if entry.abs() < dust { 0.0 } else { entry })
  nearest = exact.map(entry => rounded(entry, digits) else panic("it's finite"))

  var found: List<([F64; 6], Int)> = [([0.0; 6], 0)]
  for i, entry in nearest {
    var longer = List<([F64; 6], Int)>()
    for choice in within_a_step(entry, digits) {
      for (earlier, moves) in found {
        var entries = earlier, keeps_sizes = true
        entries[i] = choice
        for j in 0..i {
          if nearest[j].abs() == entry.abs() and entries[j].abs() != choice.abs() {
            keeps_sizes = false
          }
        }

        if keeps_sizes { longer.push((entries, moves + Int(choice != entry))) }
      }
    }

    found = longer
  }

  found
}

test "a sheet has the fewest moves that make it real, and is refused only if none do" (seed: u32) {
  var rng = random.new(seed)
  for _ in 0..10 {
    (body, digits) = (thin_body(edit rng, F64(10.0).pow(9.0 * rng.float())), 1 + rng.below(14))
    options = reachable(body, digits)
    real = options.filter(((entries, _)) => has_excess_below(entries, just_under))
    sheet = body.to_data_sheet(digits) catch :too_few_digits {
      expect real.is_empty()
      continue
    }

    expect has_excess_below(entries_on(sheet), just_over)
    expect options.first_where(((entries, _)) => entries == entries_on(sheet)) is some((_, moves))
      and real.all(((_, needed)) => moves <= needed)
  }
}
