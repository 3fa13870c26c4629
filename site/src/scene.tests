import ./helpers { bed_of }

test "a face shows whether its owner has a pillow, and when they're about to wake" {
  expect still(bed_of("(D) M (I!) [.]")).figures.map(it => it.mood) == [:cozy, :dozing, :stirring]
}
