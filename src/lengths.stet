// The lengths to search, as the command line gives them.
import ./puzzle { Length }

// With no `last`, they go on for ever.
pub data Lengths { first: Length, last: Length? } where first <= (last else first)

pub spec fn Lengths.has(self, length: Int) -> Bool {
  @first <= length and if @last is some(last) { length <= last }
}

spec fn Lengths.is_written(self, text: Str) -> Bool {
  (text == "all" and @first == 1 and @last is none)
    or (parsed_int(text) == @first and @last == @first)
    or any cut in 0..text.size - 1 {
      text[cut..cut + 2] == ".." and parsed_int(text[..cut]) == @first and match @last {
        some(last) => parsed_int(text[cut + 2..]) == last
        none => text[cut + 2..] == "all"
      }
    }
}

// Reads "7", "1..39", "39..all" or "all".
pub fn Lengths.parse(text: Str) -> Lengths? {
  claim if result is some(lengths) { lengths.is_written(text) }

  if text == "all" { return Lengths { first: 1, last: none } }

  (start, end) = text.cut_text("..")
  first = try Length.of(try start.to_int())
  if end == "all" { return Lengths { first, last: none } }

  last = try Length.of(try (end else start).to_int())
  if first <= last { Lengths { first, last } } else { none }
}
