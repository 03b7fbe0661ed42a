// Decides whether two numbers with a slash between them are prices, floors, areas or a date.
import time
import ./numerals { Exact, one }

// Korea's tallest building has this many floors.
const most_floors = 123

// What the words beside a pair say that it is.
pub type Cue = nothing | prices | floors | areas | date

pub type Reading = prices | floors(Int, Int) | areas | date(Int, Int) | unclear

fn whole(value: Exact) -> Int? {
  if value % one == 0 { Int(value / one) } else { none }
}

// A floor and the number of floors in its building
fn as_floors(left: Exact, right: Exact) -> Reading? {
  (some(floor), some(top)) = (whole(left), whole(right)) else return none
  if 1 <= floor <= top <= most_floors { :floors(floor, top) } else { none }
}

// A month and a day. The year isn't known, so February 29 is one.
fn as_date(left: Exact, right: Exact) -> Reading? {
  (some(month), some(day)) = (whole(left), whole(right)) else return none
  leap_year = 2000
  if time.Date.of(leap_year, month, day) is none { none } else { :date(month, day) }
}

// A home's area with and without its share of the halls, in either order
fn as_areas(left: Exact, right: Exact) -> Reading? {
  if left < 3 * right and right < 3 * left { :areas } else { none }
}

pub fn is_year(number: Int) -> Bool { 1950 <= number <= 2099 }

// Whether a pair can only be a deposit and a rent in 만원, whatever is beside it.
fn is_plainly_prices(left: Exact, right: Exact) -> Bool {
  deposit = whole(left) else return false
  if deposit == 0 { return right > 0 }

  // Small pairs may be floors, in either order, and 101/1203 is a building and a room.
  if deposit < 100 or left < right or as_floors(left, right) is not none { return false }

  // 2018/5 may be a year and a month, and 112/84 a flat's two areas.
  if is_year(deposit) and whole(right) is some(1..=12) { return false }
  not (deposit < 300 and deposit % 50 != 0 and 2 * right >= left)
}

// A cue only settles a pair that fits it, so 1000/65 입주 is still a pair of prices.
pub fn read(left: Exact, right: Exact, cue: Cue) -> Reading {
  // With no cue, a pair that could be a floor and its building's height is never decided.
  claim every floor: Int, top: Int {
    if cue == :nothing and left == floor * one and right == top * one and 1 <= floor <= top <= 123 {
      result == :unclear
    }
  }

  // Floors and dates are only read on a cue, and as the numbers that were written.
  claim if result is :floors(a, b) { cue == :floors and a * one == left and b * one == right }
  claim if result is :date(a, b) { cue == :date and a * one == left and b * one == right }

  // An everyday pair, with a deposit of 300 or more and a smaller rent of 13 or more, is prices
  // unless it's labelled as areas.
  claim if cue != :areas and left % one == 0 and left >= 300 * one and 13 * one <= right <= left {
    result == :prices
  }

  cued: Reading? = match cue {
    :nothing => none
    :prices => :prices
    :floors => as_floors(left, right)
    :areas => as_areas(left, right)
    :date => as_date(left, right)
  }

  cued else if is_plainly_prices(left, right) { :prices } else { :unclear }
}
