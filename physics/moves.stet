// Moves the entries of a rounded data sheet until a real body could have it. To 3 digits, a plate's
// diagonal is 0.0833, 0.0833 and 0.167, and the last has to be 0.166.

import ./digits as significant { Digits, Step, stepped }
import ./sheets { DataSheet, Entries, entries_of, is_real, with_entries }

// Only the tensor has moved, and only if it wasn't real.
pub spec fn is_moved_from(nearest: DataSheet, digits: Digits, sheet: DataSheet) -> Bool {
  if is_real(entries_of(nearest)) { return identical(sheet, nearest) }

  identical(sheet, with_entries(nearest, entries_of(sheet)))
    and are_moves(entries_of(nearest), digits, entries_of(sheet))
}

// No entry has gone more than a step, none has left 0, and those of equal size are still so.
spec fn are_moves(start: Entries, digits: Digits, moved: Entries) -> Bool {
  every i in 0..6 {
    (identical(moved[i], start[i]) or is_step(start[i], digits, moved[i])) and every j in 0..6 {
      if start[i].abs() == start[j].abs() { moved[i].abs() == moved[j].abs() }
    }
  }
}

spec fn is_step(entry: F64, digits: Digits, moved: F64) -> Bool {
  entry != 0.0 and any step: Step {
    stepped(entry.abs(), digits, step) is some(size)
      and identical(moved, if entry < 0.0 { -size } else { size })
  }
}

// Returns a real sheet that differs from `nearest` in as few entries as will do, each by one step.
// Entries of equal size stay so, and a 0 stays 0. Returns none if there's no such sheet.
//
// The choice depends on the rounded numbers alone, so rounding error in a result can't sway it.
pub fn made_real(nearest: DataSheet, digits: Digits) -> DataSheet? {
  claim if result is some(sheet) {
    is_real(entries_of(sheet)) and is_moved_from(nearest, digits, sheet)
  }

  start = entries_of(nearest)
  if is_real(start) { return nearest }

  var options = within_a_step(start, digits)
  options.sort_by(option => move_count(start, option))
  with_entries(nearest, try options.first_where(is_real))
}

// All the entries of one size take the same step, so there are at most 3^6 options.
fn within_a_step(start: Entries, digits: Digits) -> List<Entries> {
  claim every option in result { are_moves(start, digits, option) }

  var sizes = List<F64>(), options: List<Entries> = [start]
  for entry in start {
    if entry != 0.0 { sizes.push_unique(entry.abs()) }
  }

  prove every size in sizes { size != 0.0 }
  for size in sizes {
    earlier = copy options
    for step in Step.all {
      for option in earlier {
        options.push(resized(option, start, size, digits, step) else continue)
      }
    }
  }

  options
}

// Takes a step with each entry that had `size` at the start.
fn resized(option: Entries, start: Entries, size: F64, digits: Digits, step: Step) -> Entries? {
  claim if size != 0.0 and are_moves(start, digits, option) and result is some(moved) {
    are_moves(start, digits, moved)
  }

  next = try stepped(size, digits, step)
  var moved = option
  for index, entry in start {
    if entry.abs() == size {
      moved[index] = if entry < 0.0 { -next } else { next }
    }
  }

  moved
}

fn move_count(start: Entries, moved: Entries) -> Int {
  var count = 0
  for index, entry in start { count += Int(moved[index] != entry) }
  count
}
