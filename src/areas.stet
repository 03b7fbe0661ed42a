// Floor areas, in pyeong or square meters.
import ./numerals { Numeral, one }

pub type Measure = Decimal(4)
type SquareMeters = Decimal(2)

pub table Unit | symbol: Str {
  pyeong       | "평"
  square_meter | "㎡"
}

// Which part of the building was measured
pub table Basis | prefix: Str {
  unstated      | ""
  exclusive     | "전용 "
  supply        | "공급 "
  contract      | "계약 "
  land          | "대지 "
}

pub data Area { size: Measure, unit: Unit, basis: Basis } where size > 0

// Returns none if the size is zero, or can't be held exactly.
pub fn Area.of(numeral: Numeral, unit: Unit, basis: Basis) -> Area? {
  claim if result is some(area) {
    area.size.units * one == (numeral.head + numeral.tail) * 10_000 and area.unit == unit
  }

  step = one / i128(Measure(1).units)
  if numeral.face_value() % step != 0 { return none }
  size = Measure.units(try Int.of(numeral.face_value() / step))
  if size > 0 { Area { size, unit, basis } } else { none }
}

// A pyeong is exactly 400/121 ㎡.
fn to_square_meters(pyeong: Measure) -> SquareMeters {
  require pyeong > 0

  // It's right to the nearest hundredth. `pyeong.units` are ten-thousandths.
  claim -121 < 2 * (result.units * 121 - pyeong.units * 4) <= 121

  SquareMeters.units(pyeong.units.mul_div(400, 121 * 100, :half_up) else never)
}

// The ㎡ that a report shows for the area, in cm², which is the finest that one can be written.
pub fn Area.in_square_centimeters(self) -> i128 {
  claim if @unit == :square_meter { result == @size.units }
  claim if @unit == :pyeong {
    result % 100 == 0 and -50 * 121 < result * 121 - @size.units * 400 <= 50 * 121
  }

  match @unit {
    :square_meter => i128(@size.units)
    :pyeong => i128(to_square_meters(@size).units) * 100
  }
}

pub fn Area.in_own_unit(self) -> Text {
  "{@size.text().without_trailing_zeros().with_commas()}{@unit.symbol}"
}

pub fn Area.describe(self) -> Text {
  stated = "{@basis.prefix}{@in_own_unit()}"
  match @unit {
    :square_meter => stated
    :pyeong => "{stated} ({to_square_meters(@size).text().with_commas()}㎡)"
  }
}
