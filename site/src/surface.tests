import ./helpers { bed_of }

test "the sheet is drawn lower where it sags, and is pulled toward a hollow" {
  surface = surface_of(bed_of(". . . . . . [.]\n. . D"))
  expect surface.point(2.5, 1.5) == Point { x: 298.0, y: 269.0 + 21.0 * droop }
  expect surface.point(1.5, 1.5).x > 196.0 and surface.point(3.5, 1.5).x < 400.0
  expect surface.point(7.0, 5.0) == Point { x: 757.0, y: 612.0 }
}
