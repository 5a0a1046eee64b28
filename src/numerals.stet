// Writes a number's digits as text.
import ./puzzle { Base, Digits }

// Up to base 36, the digits after 9 are letters. Above that, they're decimals between colons.
pub spec fn written(digits: [Size], base: Int) -> [u8] {
  last = digits.last() else return []
  before = written(digits[..digits.size - 1], base)
  if base > 36 {
    return before + (if digits.size > 1 { ":".bytes } else { [] }) + signed_decimal(last)
  }

  before + [u8(if last < 10 { '0' + last } else if last < 36 { 'a' + last - 10 } else { '?' })]
}

pub fn numeral(digits: Digits, base: Base) -> Text {
  require digits.all(digit => digit < base)
  claim result == written(digits, base)

  var text = ""
  for at, digit in digits {
    invariant text == written(digits[..at], base)

    if base <= 36 {
      text.push("0123456789abcdefghijklmnopqrstuvwxyz"[digit])
    } else {
      if at > 0 { text.push(':') }
      text.add_int(digit)
    }
  }

  text
}

// Different numbers are never written alike, so a list with no repeats is printed with none.
pub proof fn numerals_differ(a: [Size], b: [Size], base: Base) {
  require every digit in a { digit < base }, every digit in b { digit < base }
  require written(a, base) == written(b, base)
  decreases a.size
  claim a == b

  if a.last() is some(x) and b.last() is some(y) {
    (p, q) = (a[..a.size - 1], b[..b.size - 1])

    numerals_differ(p, q, base)
  }
}
