import ./numerals { max_whole }

const usual: Offer = :monthly(10_000_000, 650_000)

test "the deposit's share, the rent and the fee" {
  expect describe(usual, :charged(50_000), 5) == "741,667원 (전환율 연 5%)"
  expect describe(usual, :charged(0), 4.5) == "687,500원 (전환율 연 4.5%)"
  expect describe(:deposit_only(240_000_000), :charged(100_000), 10)
    == "2,100,000원 (전환율 연 10%)"
  expect describe(usual, :charged(0), 0) == "650,000원 (전환율 연 0%)"
}

test "a fee that's in the rent isn't counted twice" {
  expect describe(usual, :in_rent(each(none, 50_000)), 6) == "700,000원 (전환율 연 6%)"
}

test "an unknown fee isn't counted as nothing" {
  expect describe(usual, each(:unknown, :unclear, :separate), 6)
    == "700,000원 + 관리비 미상 (전환율 연 6%)"
  expect describe(:deposit_only(200_000_000), :in_rent(none), 6)
    == "1,000,000원 + 관리비 미상 (전환율 연 6%)"
}

test "there's no cost without a deposit and a rent" {
  offer: Offer = each(:deposit_only(none), :monthly(none, 650_000), :monthly(10_000_000, none))
  expect describe(offer, :charged(0), 5) == "미상"
}

test "half a won rounds up, and the largest amounts fit" {
  expect monthly(:deposit_only(100), :unknown, 6)?.won == 1
  expect monthly(:deposit_only(99), :unknown, 6)?.won == 0
  expect monthly(:monthly(max_whole, max_whole), :charged(max_whole), 100)?.won
    == 2_083_333_333_333_333_333
}
