import ./helpers { bed_of }

test "a face shows whether its owner has a pillow, and when they're about to wake" {
  expect still(bed_of("(D) M (I!) [.]")).figures.map(it => it.mood) == [:cozy, :dozing, :stirring]
}

test "once the bed is settled the lights go down, and even the restless relax" {
  expect still(bed_of("(D!) [.]")).darkness() == 1.0
  expect still(bed_of("(D!) [.]")).figures[0].mood == :cozy
  expect still(bed_of("D! [.]")).darkness() == 0.0
}
