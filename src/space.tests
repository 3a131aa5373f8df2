test "a thin triangle that's far along another axis has area, though it may be in line" {
  thin = [vector(1e12, 0.0, 0.0), vector(1e12, 1.0, 0.0), vector(1e12, 0.0, 1e-6)]
  expect has_area(thin) and may_be_in_line(thin)
}

test "a triangle that's too small to have a normal has no area, though it isn't in line" {
  speck = [cube(0.0), vector(1e-100, 0.0, 0.0), vector(0.0, 1e-100, 0.0)]
  expect not has_area(speck) and not may_be_in_line(speck)
}
