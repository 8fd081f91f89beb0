import mass { MeshProblem, Problem, SheetProblem }

fn about_parts(problem: Problem) -> Text { "{problem}" }

test about_parts {
  :bad_size(3)             => "part 3 needs sizes that are finite and more than 0"
  :bad_density(3)          => "part 3 needs a density that's finite and not negative"
  :unused_density(3)       => "part 3 has a mass, so it can't have a density too"
  :bad_mass(3)             => "part 3 needs one finite mass, not negative, and not 0 for a cavity or a data sheet"
  :bad_data_sheet(3)       => "part 3 has a data sheet that no real body could have"
  :bad_placement(3)        => "part 3 needs a finite position, and a turn that's a rotation"
  :bad_cavity(3)           => "part 3 can't be a cavity, since it isn't a solid shape"
  :massless_cavity(3)      => "cavity 3 needs the density of the material it's cut from"
  :no_mass                 => "the assembly has no mass, or its cavities take all of it"
  :all_at_one_point        => "the assembly has all its mass at one point, and so has no inertia"
  :cavity_outside_material => "a cavity takes material that isn't there, or leaves too little to measure"
  :out_of_range            => "the assembly is too large or too small for 64-bit floats"
}

fn about_meshes(problem: MeshProblem) -> Text { "{problem}" }

test about_meshes {
  :bad_vertex(3)   => "vertex 3 isn't finite"
  :bad_triangle(3) => "triangle 3 names a vertex that doesn't exist"
  :too_thin        => "the mesh is empty, flat or too thin for 64-bit floats"
  :inside_out      => "the mesh, or a piece of it, is inside out"
  :out_of_range    => "the mesh is too large or too small for 64-bit floats"
}

fn about_sheets(problem: SheetProblem) -> Text { "{problem}" }

test about_sheets {
  :bad_digits     => "a data sheet needs 1 to 15 significant digits"
  :too_few_digits => "no real body could have the rounded inertia, so it needs more digits"
  :out_of_range   => "the rounded data sheet is too large or too small for 64-bit floats"
}
