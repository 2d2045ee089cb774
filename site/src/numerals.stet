// Numbers as the page writes them, with a true minus sign.

// There's no sign on a number that rounds to zero.
pub fn rounded(number: F64, decimals: Size) -> Text {
  digits = number.to_fixed(decimals)
  if digits.to_float() == 0.0 { digits.replace("-", "") } else { with_true_minus(digits) }
}

pub fn exact<D: Decimal>(number: D) -> Text { with_true_minus(number.text()) }

pub fn with_commas(number: Int) -> Text { with_true_minus(number.with_commas()) }

fn with_true_minus(digits: Str) -> Text { digits.replace("-", "−") }
