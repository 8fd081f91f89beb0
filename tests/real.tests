// A rounded sheet has to be one that a real body could have.

import mass { Part, Properties, measure }
import vectors { vec3 }
import ./helpers { entries_on, turn_about }

const up = vec3(0.0, 0.0, 1.0)

fn rod(degrees: F64) -> Properties {
  turn = turn_about(up, degrees.to_radians())
  measure([Part { shape: :box(1.0, 0.005, 0.005), density: 2700.0, turn }])
}

test "a rod's entry moves one step if the nearest would give it a negative moment" {
  expect entries_on(rod(30.0).to_data_sheet(4))
    == [0.001406, 0.004219, 0.005625, -0.002435, 0.0, 0.0]
  expect entries_on(rod(30.0).to_data_sheet(6))
    == [0.0014065, 0.00421893, 0.00562514, -0.00243564, 0.0, 0.0]
}

test "a rod is refused if no moves make its sheet real" {
  expect rod(5.0).to_data_sheet(3) fails :too_few_digits
  expect entries_on(rod(5.0).to_data_sheet(4))
    == [4.301e-5, 0.005582, 0.005625, -0.0004884, 0.0, 0.0]
}

test "a plate's largest moment moves down if it would exceed the sum of the others" {
  plate = measure([Part { shape: :box(1.0, 1.0, 0.002), mass: 1.0 }])
  (digits, across, most) = each((3, 0.0833, 0.166), (2, 0.083, 0.16), (1, 0.08, 0.1))
  expect entries_on(plate.to_data_sheet(digits)) == [across, across, most, 0.0, 0.0, 0.0]
}
