// What the claims in mass.stet mean by a valid part, by the numbers of a real body, and by a
// result's data sheet. A NaN fails each comparison.

part of mass

spec fn is_length(size: F64) -> Bool { 0.0 < size <= F64.max_value() }

spec fn has_sizes(shape: Shape) -> Bool {
  match shape {
    :box(x, y, z) => is_length(x) and is_length(y) and is_length(z)
    :cylinder(radius, height) => is_length(radius) and is_length(height)
    :sphere(radius) => is_length(radius)
    :mesh(_) | :point | :data_sheet(_) | :subassembly(_) => true
  }
}

spec fn has_no_volume(shape: Shape) -> Bool {
  match shape {
    :box(_, _, _) | :cylinder(_, _) | :sphere(_) | :mesh(_) => false
    :point => true
    :data_sheet(sheet) => sheet.volume == 0.0
    :subassembly(group) => group.piece.shape.volume == 0.0
  }
}

spec fn has_surface(shape: Shape) -> Bool {
  shape is :box(_, _, _) | :cylinder(_, _) | :sphere(_) | :mesh(_)
}

spec fn has_density(part: Part) -> Bool { 0.0 <= part.density <= F64.max_value() }

spec fn needs_density(part: Part) -> Bool { has_surface(part.shape) and part.mass is none }

spec fn has_bad_density(part: Part) -> Bool { needs_density(part) and not has_density(part) }

spec fn has_unused_density(part: Part) -> Bool {
  not needs_density(part) and part.density != no_density
}

spec fn has_bad_mass(part: Part) -> Bool {
  if part.shape is :data_sheet(sheet) {
    return not (0.0 < sheet.mass <= F64.max_value()) or part.mass is not none
  }

  mass = part.mass else return part.shape is :point
  not (0.0 <= mass <= F64.max_value()) or (part.is_cavity and mass == 0.0)
}

spec fn has_unreal_sheet(part: Part) -> Bool {
  part.shape is :data_sheet(sheet) and not has_real_numbers(sheet)
}

spec fn is_bad_cavity(part: Part) -> Bool { part.is_cavity and not has_surface(part.shape) }

spec fn is_massless_cavity(part: Part) -> Bool { part.is_cavity and part.density == 0.0 }

spec fn is_placed(part: Part) -> Bool { part.at.is_finite() and has_direction(part.turn) }

spec fn is_valid(part: Part) -> Bool {
  has_sizes(part.shape)
    and not has_bad_density(part)
    and not has_unused_density(part)
    and not has_bad_mass(part)
    and is_placed(part)
    and not has_unreal_sheet(part)
    and not is_bad_cavity(part)
    and not is_massless_cavity(part)
}

// A problem that names a part names one that really has that fault. For a bad data sheet, this only
// says that the part has a data sheet.
spec fn is_true_of(parts: [Part], problem: Problem) -> Bool {
  match problem {
    :bad_size(index) => parts.get(index) is some(part) and not has_sizes(part.shape)
    :bad_density(index) => parts.get(index) is some(part) and has_bad_density(part)
    :unused_density(index) => parts.get(index) is some(part) and has_unused_density(part)
    :bad_mass(index) => parts.get(index) is some(part) and has_bad_mass(part)
    :bad_data_sheet(index) => parts.get(index) is some(part) and part.shape is :data_sheet(_)
    :bad_placement(index) => parts.get(index) is some(part) and not is_placed(part)
    :bad_cavity(index) => parts.get(index) is some(part) and is_bad_cavity(part)
    :massless_cavity(index) => parts.get(index) is some(part) and is_massless_cavity(part)
    :no_mass | :all_at_one_point | :cavity_outside_material | :out_of_range => true
  }
}

spec fn has_real_totals(body: Properties) -> Bool {
  0.0 <= body.volume < F64.infinity()
    and 0.0 < body.mass < F64.infinity()
    and body.center.is_finite()
}

spec fn has_real_inertia(inertia: Mat3) -> Bool {
  Mat3 { x, y, z } = inertia
  x.is_finite()
    and y.is_finite()
    and z.is_finite()
    and x.y == y.x
    and y.z == z.y
    and z.x == x.z
    and x.x >= 0.0
    and y.y >= 0.0
    and z.z >= 0.0
}

spec fn has_real_moments(principal_moments: [F64; 3]) -> Bool {
  [least, middle, most] = principal_moments
  0.0 <= least <= middle <= most and 0.0 < most < F64.infinity()
}

spec fn is_real_box(box: EquivalentBox) -> Bool {
  0.0 <= box.size.z <= box.size.y <= box.size.x
    and 0.0 < box.size.x < F64.infinity()
    and has_length_one(box.turn)
}

// A number whose size is less than `dust` counts as 0.
spec fn is_rounding_of(shown: F64, number: F64, digits: Digits, dust: F64) -> Bool {
  rounded(if -dust < number < dust { 0.0 } else { number }, digits) is some(nearest)
    and identical(shown, nearest)
}

spec fn is_nearest_to(
  body: Properties,
  digits: Digits,
  entry_fraction: F64,
  sheet: DataSheet,
) -> Bool {
  opaque

  center_dust = 1e-12 * body.equivalent_box.size.x
  entry_dust = entry_fraction * body.principal_moments[2]
  is_rounding_of(sheet.mass, body.mass, digits, 0.0)
    and is_rounding_of(sheet.volume, body.volume, digits, 0.0)
    and is_rounding_of(sheet.center.x, body.center.x, digits, center_dust)
    and is_rounding_of(sheet.center.y, body.center.y, digits, center_dust)
    and is_rounding_of(sheet.center.z, body.center.z, digits, center_dust)
    and is_rounding_of(sheet.xx, body.inertia.x.x, digits, 0.0)
    and is_rounding_of(sheet.yy, body.inertia.y.y, digits, 0.0)
    and is_rounding_of(sheet.zz, body.inertia.z.z, digits, 0.0)
    and is_rounding_of(sheet.xy, body.inertia.x.y, digits, entry_dust)
    and is_rounding_of(sheet.xz, body.inertia.x.z, digits, entry_dust)
    and is_rounding_of(sheet.yz, body.inertia.y.z, digits, entry_dust)
}

spec fn is_sheet_of(
  body: Properties,
  digits: Digits,
  entry_fraction: F64,
  sheet: DataSheet,
) -> Bool {
  body.nearest_sheet(digits, entry_fraction) is some(nearest)
    and is_nearest_to(body, digits, entry_fraction, nearest)
    and is_moved_from(nearest, digits, sheet)
}

spec fn is_unreal_without_dust(body: Properties) -> Bool {
  body.nearest_sheet(15, 1e-12) is some(nearest) and not is_real(entries_of(nearest))
}
