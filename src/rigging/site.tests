import ./samples { shoal }

test "a site's limits" {
  expect shoal().required_strength() == 81
  expect shoal().min_length() == 35 and shoal().max_length() == 50
  expect shoal().swing(50) == 40 and shoal().swing(30) == 0 and shoal().swing(5) == 0
}

test "rounding errs on the safe side" {
  expect Site { ..shoal(), design_load_kn: 1.01, safety_factor: 1.01 }.required_strength() == 1.03
  expect Site { ..shoal(), swing_radius_m: 30 }.max_length() == 42.42
  expect shoal().swing(45) == 33.55
}

test "a line is within the longest allowed just when its swing is within the circle" (site: Site) {
  expect site.swing(site.max_length()) <= site.swing_radius_m
  expect site.swing(site.max_length() + 0.01) > site.swing_radius_m
}
