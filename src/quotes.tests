import ./numerals { max_whole }

const usual: Offer = :monthly(10_000_000, 650_000)

test "the client's deposit may be above the offer's, below it or the same" {
  expect describe(usual, 20_000_000, 5) == "보증금 20,000,000원, 월세 608,334원"
  expect describe(usual, 0, 4.5) == "보증금 0원, 월세 687,500원"
  expect describe(usual, 10_000_000, 5) == "보증금 10,000,000원, 월세 650,000원"
  expect describe(usual, 20_000_000, 0) == "보증금 20,000,000원, 월세 650,000원"
}

test "each deposit's share is rounded by itself, and half a won rounds up" {
  expect quote(:monthly(99, 1000), 100, 6) == :rent(999)
  expect quote(:monthly(100, 1000), 299, 6) == :rent(1000)
}

test "a rent may fall to zero, but not a won below it" {
  expect describe(:monthly(20_000_000, 400_000), 100_000_000, 6) == "보증금 100,000,000원, 월세 0원"
  expect describe(:monthly(20_000_000, 399_999), 100_000_000, 6) == "불가"
}

test "an offer with no cost has no quote" {
  offer: Offer = each(:deposit_only(none), :monthly(none, 650_000), :monthly(10_000_000, none))
  expect describe(offer, each(0, 10_000_000), each(0, 5)) == "미상"
}

test "a 전세 never acquires a rent, even of one won" {
  lease: Offer = :deposit_only(200_000_000)
  expect describe(lease, each(0, 20_000_000, 199_999_800, 300_000_000), 6) == "불가"
  expect describe(lease, 200_000_000, 6) == "보증금 200,000,000원, 월세 0원"
}

test "any offer with a rent of zero is quoted just as a 전세 is" (
  held: Won,
  other: Won,
  rate: Rate,
) {
  expect quote(:monthly(50_000_000, 0), 20_000_000, 6) == :impossible
  for deposit in [held, other] {
    expect quote(:monthly(held, 0), deposit, rate) == quote(:deposit_only(held), deposit, rate)
  }
}

test "the largest amounts fit" {
  expect quote(:monthly(max_whole, max_whole), 0, 100) == :rent(1_083_333_333_333_333_333)
  expect quote(:monthly(0, 0), max_whole, 100) == :impossible
}
