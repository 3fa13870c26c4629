import ./family { Member }
import ./helpers { bed_after }
import ./search { shortest_route }

test "the whole family is asleep in every night's bed, and your pillow is at the headboard" {
  bed = nights[each(0..nights.size)].bed()
  expect bed.sleepers.map(it => it.who) == Member.all
  expect bed.outcome() == :unsettled
  expect bed.pillows.any(it => it.column == bed.your_column and it.row == 0)
}

test "every night's solution wins it" {
  night = nights[each(0..nights.size)]
  names = night.route().map(square => square.name()).join(" ")
  expect bed_after(night.bed(), names).outcome() == :settled
}

test "no night can be won in fewer flops than its par" {
  set_time_limit(120s)
  night = nights[each(0..nights.size)]
  expect shortest_route(night.bed(), night.par() - 1) is none
}

test "the search finds a win at par, when that's short" {
  for night in nights.filter(it => it.par() <= 3) {
    expect shortest_route(night.bed(), 3)?.size == night.par()
  }
}

test "no two nights share a title, which their scores are saved under" {
  expect Set.of(nights.map(night => night.title)).size == nights.size
}
