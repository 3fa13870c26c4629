test "every title and link reads back as its own night" {
  kind = each(Kind.all)
  for number in 1..=9999 {
    deal = Deal { kind, number }
    expect deal_titled(deal.title()) == deal and deal_linked(deal.link_name()) == deal
  }
}

test "a link has to be a kind, a hyphen and a number, and nothing more" {
  name =
    each("", "calm", "calm-", "-1", "calm--1", "calm-+1", "calm-1-2", "calm-1.0", "calm 1", "7")
  expect deal_linked(name) is none
}
