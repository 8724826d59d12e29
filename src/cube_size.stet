// The edge of the woodworker's cubes, kept exactly and in the unit that it was given in.
import ./layout { Mm }

type Amount = Decimal(4)

// `step` is the length of the least Amount, a ten-thousandth of the unit.
table Unit   | symbol: Str | step: Mm {
  millimeter | "mm"        | 0.0001
  inch       | "in"        | 0.00254
}

pub type CubeSize { amount: Amount, unit: Unit }

pub CubeSize is Shown {
  fn text(self) -> Text { "{@times(1)}{@unit.symbol}" }
}

pub CubeSize is FromText {
  misfit = "must be from 5mm to 100mm, with up to four decimals, as in 20mm or 0.75in"

  fn read(text: Str) -> CubeSize? {
    unit = try Unit.all.first_where(each => text.ends_with(each.symbol))
    amount = try read_amount(text.trim_suffix(unit.symbol))
    if amount > 100 { return none }

    size = CubeSize { amount, unit }
    if 5 <= size.mm() <= 100 { size } else { none }
  }
}

fn read_amount(text: Str) -> Amount? {
  (whole, fraction) = text.cut('.')
  decimals = fraction else "0"
  if decimals.size is not 1..=4 { return none }
  if not "{whole}{decimals}".bytes.all(byte => byte.is_digit()) { return none }
  Amount.read("0{whole}.{decimals}")
}

pub fn CubeSize.mm(self) -> Mm { @unit.step * @amount.units }

pub fn CubeSize.symbol(self) -> Str { @unit.symbol }

// Returns the length of a row of cubes, without the unit.
pub fn CubeSize.times(self, count: Int) -> Text {
  (@amount * count).text().without_trailing_zeros()
}
