// Works out the unit that an amount leaves out, and gives the amount in won.
import ./numerals { Numeral, max_whole, one }

pub type Won = Int where 0 <= it <= max_whole

// What an amount is for, which decides how a number with no unit is read. One below `man_below`
// counts in 만원, one from `won_from` up counts in won, and one in between could be either.
// Under `least` won, the writer must have meant some other unit, as in 전세 2.5 for 2.5억.
// `lease` is the deposit of a deposit-only lease (전세).
pub table Role | least: Int | man_below: Int | won_from: Int {
  deposit      | 100_000    | 100_000        | 1_000_000
  lease        | 5_000_000  | 1_000_000      | 5_000_000
  rent         | 10_000     | 10_000         | 100_000
  fee          | 1000       | 500            | 5000
  other_sum    | 100_000    | 100_000        | 1_000_000
  other_charge | 1000       | 100            | 1000
}

// How many won each 1 in the numeral's tail stands for, or none if that's in doubt.
fn omitted_unit(numeral: Numeral, role: Role) -> Int? {
  tail = numeral.tail
  if tail == 0 { return 1 }
  if numeral.ends_short { return none }
  group = numeral.last_group else {
    if tail < i128(role.man_below) * one { return 10_000 }
    return if tail >= i128(role.won_from) * one { 1 } else { none }
  }

  // 2억5 is how people say 2억 5천만, and 6만5 is 6만 5천. But 1억25 may be 1억 25만 or 1.25억.
  if tail < 10 * one and tail % one == 0 { return group.size / 10 }
  if not (100 * one <= tail < 10_000 * one) { return none }
  group.size / 10_000
}

fn whole_won(value: i128) -> Won? {
  if value % one != 0 { return none }
  Won.of(try Int.of(value / one))
}

// The amount of a numeral that 원 follows.
pub fn stated(numeral: Numeral) -> Won? {
  // It's taken at face value, and never rounded.
  claim if result is some(won) { won * one == numeral.head + numeral.tail }

  // A whole sum is only refused if it's too large, or a 만 may be missing after its 억.
  spec value = numeral.head + numeral.tail
  claim if value % one == 0
      and value <= max_whole * one
      and (numeral.last_group != :eok or numeral.tail == 0 or numeral.tail >= 10_000 * one) {
    result is not none
  }

  // Whoever writes 2억5천원 has almost surely dropped a 만.
  if numeral.last_group == :eok and 0 < numeral.tail < 10_000 * one { return none }
  whole_won(numeral.face_value())
}

// NOTES.md's rule for a number with no 만 or 억. The bounds are written out again, so that a slip
// in Role's table is noticed.
spec fn bare_unit(tail: Int, role: Role) -> Int? {
  (man_below, won_from) = match role {
    :deposit | :other_sum => (100_000, 1_000_000)
    :lease => (1_000_000, 5_000_000)
    :rent => (10_000, 100_000)
    :fee => (500, 5000)
    :other_charge => (100, 1000)
  }

  if tail < man_below * one { 10_000 } else if tail >= won_from * one { 1 } else { none }
}

// The one unit that a numeral's tail may be given.
spec fn meant_unit(numeral: Numeral, role: Role) -> Int? {
  is_lone_digit = numeral.tail < 10 * one and numeral.tail % one == 0
  is_hundreds_or_thousands = 100 * one <= numeral.tail < 10_000 * one
  if numeral.tail == 0 { return 1 }
  if numeral.ends_short { return none }
  match numeral.last_group {
    none => bare_unit(numeral.tail, role)
    some(:eok) if is_lone_digit => 10_000_000
    some(:man) if is_lone_digit => 1000
    some(:eok) if is_hundreds_or_thousands => 10_000
    some(:man) if is_hundreds_or_thousands => 1
    else => none
  }
}

spec fn least_meant(role: Role) -> Int {
  match role {
    :lease => 5_000_000
    :deposit | :other_sum => 100_000
    :rent => 10_000
    :fee | :other_charge => 1000
  }
}

// The amount of a numeral that 원 doesn't follow, or none if its unit is in doubt.
pub fn implied(numeral: Numeral, role: Role) -> Won? {
  // Only a unit is filled in, and nothing is rounded.
  claim if result is some(won) {
    any unit in [1, 1000, 10_000, 10_000_000] { won * one == numeral.head + numeral.tail * unit }
  }

  // For every kind of amount, that's the one unit that's meant. It's only refused if there's none,
  // or it would be a fraction of a won, too small to be meant or too large.
  claim match meant_unit(numeral, role) {
    none => result is none
    some(unit) => {
      value = numeral.head + numeral.tail * unit
      is_usable =
        value % one == 0 and (value == 0 or least_meant(role) * one <= value <= max_whole * one)
      if result is some(won) { is_usable and won * one == value } else { not is_usable }
    }
  }

  // Whatever the rules say, the 5천 in 2억5천 never adds a whole 억, and nothing turns into zero.
  claim if result is some(won) and numeral.last_group is some(group) {
    numeral.head <= won * one < numeral.head + group.size * one
  }

  claim if result == 0 { numeral.head == 0 and numeral.tail == 0 }

  // A plain whole deposit from 10 to 99,999, or rent from 1 to 9,999, is always read in 만원.
  claim every count: Int {
    if numeral.head == 0
        and numeral.tail == count * one
        and numeral.last_group is none
        and not numeral.ends_short
        and ((role == :deposit and 10 <= count <= 99_999)
          or (role == :rent and 1 <= count <= 9999)) {
      result is some(won) and won == count * 10_000
    }
  }

  unit = try omitted_unit(numeral, role)
  won = try whole_won(numeral.head + numeral.tail * i128(unit))
  if 0 < won < role.least { return none }
  won
}

pub spec fn in_won(won: Int) -> [u8] { decimal_with_commas(won) + "원" }

pub fn show(won: Int) -> Text {
  claim result == in_won(won)

  "{won.with_commas()}원"
}
