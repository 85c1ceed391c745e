part of nodelist

spec fn is_digits(text: [u8]) -> Bool {
  text.size > 0 and every c in text { '0' <= c <= '9' }
}

// It has at least `width` digits, and no leading zero beyond those.
spec fn is_padded(digits: [u8], width: Int) -> Bool {
  is_digits(digits) and (digits.size == width or digits.size > width and digits[0] != '0')
}

proof fn leading_zero_adds_nothing(digits: [u8]) {
  require digits.size > 0, digits[0] == '0'
  claim value_of_digits(digits[1..], 10) == value_of_digits(digits, 10)
  decreases digits.size

  if digits.size > 1 { leading_zero_adds_nothing(digits[..digits.size - 1]) }
}

// A number has only one spelling for each width.
proof fn padded_is_unique(digits: [u8], width: Int) {
  require is_padded(digits, width), width > 0
  claim digits == zero_padded(value_of_digits(digits, 10), width)
  decreases digits.size

  if digits.size > 1 and digits[0] == '0' {
    leading_zero_adds_nothing(digits)
    padded_is_unique(digits[1..], width - 1)
  } else {
    one_decimal(digits)
  }
}

// If `low` is one less than `high`, that's still so once it's followed by nines and `high` by
// zeros.
proof fn carries(low: [u8], high: [u8], nines: [u8], zeros: [u8]) {
  require value_of_digits(high, 10) == value_of_digits(low, 10) + 1, nines.size == zeros.size
  require every c in nines { c == '9' }
  require every c in zeros { c == '0' }
  claim value_of_digits(high + zeros, 10) == value_of_digits(low + nines, 10) + 1
  decreases nines.size

  if nines.size > 0 {
    carries(low, high, nines[..nines.size - 1], zeros[..zeros.size - 1])
  }
}

spec fn numbers_of(ranges: [Range]) -> [[u8]] {
  ranges.flat_map(range => counted(range.first, range.last))
}

spec fn Piece.numbers(self) -> [[u8]] {
  if @ranges.size == 0 { [""] } else { numbers_of(@ranges) }
}

spec fn pattern_names(pieces: [Piece]) -> [[u8]] {
  last = pieces.last() else return [""]
  extended(pattern_names(pieces[..pieces.size - 1]), last.text, last.numbers())
}

spec fn all_names(patterns: [List<Piece>]) -> [[u8]] {
  patterns.flat_map(pattern => pattern_names(pattern))
}

spec fn is_literal(text: [u8]) -> Bool {
  every c in text { c != '[' and c != ',' }
}

proof fn reads_last_name(stems: [[u8]], literal: [u8]) {
  require is_literal(literal)
  claim names_after(stems, literal) == extended(stems, literal, [""])
}

proof fn reads_comma(stems: [[u8]], literal: [u8], rest: [u8]) {
  require is_literal(literal)
  claim names_after(stems, literal + "," + rest) == extended(stems, literal, [""]) + names_in(rest)

  prove (literal + "," + rest).find_where(c => c is '[' | ',') == literal.size
}

proof fn reads_brackets(stems: [[u8]], literal: [u8], inside: [u8], rest: [u8]) {
  require is_literal(literal), not inside.has(']')
  claim names_after(stems, literal + "[" + inside + "]" + rest)
    == names_after(extended(stems, literal, numbers_in(inside)), rest)

  text = literal + "[" + inside + "]" + rest
  prove text.find_where(c => c is '[' | ',') == literal.size
  prove text[literal.size + 1..] == inside + "]" + rest
  cut_join(inside, ']', rest)
}

proof fn extends_by_nothing(stems: [[u8]]) { claim extended(stems, "", [""]) == stems }
