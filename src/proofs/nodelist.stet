// Why `parse` and `names` agree with notation.stet.
part of nodelist

proof fn leading_zero_adds_nothing(digits: [u8]) {
  require digits.size > 0, digits[0] == '0'
  claim value_of_digits(digits[1..], 10) == value_of_digits(digits, 10)
  decreases digits.size

  if digits.size > 1 { leading_zero_adds_nothing(digits[..digits.size - 1]) }
}

// A number has only one spelling for each width.
proof fn padded_is_unique(digits: [u8], width: Int) {
  require is_padded(digits, width), width > 0
  claim digits == zero_padded(value_of_digits(digits, 10), width)
  decreases digits.size

  if digits.size > 1 and digits[0] == '0' {
    leading_zero_adds_nothing(digits)
    padded_is_unique(digits[1..], width - 1)
  }
}

// If `low` is one less than `high`, that's still so once it's followed by nines and `high` by
// zeros.
proof fn carries(low: [u8], high: [u8], nines: [u8], zeros: [u8]) {
  require value_of_digits(high, 10) == value_of_digits(low, 10) + 1, nines.size == zeros.size
  require every c in nines { c == '9' }
  require every c in zeros { c == '0' }
  claim value_of_digits(high + zeros, 10) == value_of_digits(low + nines, 10) + 1
  decreases nines.size

  if nines.size > 0 {
    carries(low, high, nines[..nines.size - 1], zeros[..zeros.size - 1])
  }
}

// To add one, raise the last digit that isn't a nine, and turn the nines after it into zeros.
proof fn raises_digit(digits: [u8], at: Int, zeros: [u8]) {
  require digits.find_last_where(digit => digit != '9') == at, zeros.size == digits.size - at - 1
  require every c in zeros { c == '0' }
  claim if is_digits(digits) {
    value_of_digits(digits[..at] + [digits[at] + 1] + zeros, 10) == value_of_digits(digits, 10) + 1
  }

  if is_digits(digits) {
    // The nines that turn into zeros carry one into the digit before them.
    carries(digits[..at + 1], digits[..at] + [digits[at] + 1], digits[at + 1..], zeros)
  }
}

spec fn counted_before(first: [u8], next: [u8]) -> [[u8]] {
  range_list(value_of_digits(first, 10), value_of_digits(next, 10))
    .map(number => zero_padded(number, first.size))
}

// Numbers of one width are in the same order as their digits.
proof fn same_width_order(a: [u8], b: [u8]) {
  require a.size == b.size
  require every c in a { '0' <= c <= '9' }
  require every c in b { '0' <= c <= '9' }
  claim (a < b) == (value_of_digits(a, 10) < value_of_digits(b, 10))
  claim (a == b) == (value_of_digits(a, 10) == value_of_digits(b, 10))
  decreases a.size

  if a.size > 0 {
    end = a.size - 1
    same_width_order(a[..end], b[..end])
    if a[..end] == b[..end] { less_past(a, b, end) } else { less_before(a, b, end) }
  }
}

proof fn wider_is_larger(narrow: [u8], wide: [u8]) {
  require narrow.size < wide.size, is_digits(wide), wide[0] != '0'
  require every c in narrow { '0' <= c <= '9' }
  claim value_of_digits(narrow, 10) < value_of_digits(wide, 10)
  decreases wide.size

  if narrow.size > 0 {
    wider_is_larger(narrow[..narrow.size - 1], wide[..wide.size - 1])
  }
}

// How `parse_range` can judge a range with no arithmetic.
proof fn compares_digits(first: [u8], last: [u8]) {
  require is_digits(first), is_digits(last)
  claim counts_up_to(first, last)
    == if last.size == first.size {
      not (last < first)
    } else {
      last.size > first.size and last[0] != '0'
    }

  if last.size == first.size { same_width_order(last, first) }
  if last.size > first.size and last[0] != '0' { wider_is_larger(first, last) }
}

spec fn numbers_of(ranges: [Range]) -> [[u8]] {
  ranges.flat_map(range => counted(range.first, range.last))
}

spec fn Piece.numbers(self) -> [[u8]] {
  if @ranges.size == 0 { [""] } else { numbers_of(@ranges) }
}

spec fn pattern_names(pieces: [Piece]) -> [[u8]] {
  last = pieces.last() else return [""]
  extended(pattern_names(pieces[..pieces.size - 1]), last.text, last.numbers())
}

spec fn all_names(patterns: [List<Piece>]) -> [[u8]] {
  patterns.flat_map(pattern => pattern_names(pattern))
}

spec fn is_literal(text: [u8]) -> Bool {
  every c in text { c != '[' and c != ',' }
}

proof fn reads_last_name(stems: [[u8]], has_begun: Bool, literal: [u8]) {
  require is_literal(literal)
  claim names_after(stems, literal) == extended(stems, literal, [""])
  claim is_list_after(has_begun, literal)
    == (is_name_part(literal) and (has_begun or literal.size > 0))
}

proof fn reads_brackets(stems: [[u8]], has_begun: Bool, literal: [u8], inside: [u8], rest: [u8]) {
  require is_literal(literal), not inside.has(']')
  claim names_after(stems, literal + "[" + inside + "]" + rest)
    == names_after(extended(stems, literal, numbers_in(inside)), rest)
  claim is_list_after(has_begun, literal + "[" + inside + "]" + rest)
    == (is_name_part(literal) and are_ranges(inside) and is_list_after(true, rest))

  text = literal + "[" + inside + "]" + rest
  prove text[literal.size + 1..] == inside + "]" + rest
}

// Each way that `parse` can go on from a literal.
proof fn reads_piece(stems: [[u8]], has_begun: Bool, literal: [u8], rest: [u8]) {
  require is_name_part(literal), rest.size == 0 or not is_name_part(rest[..1])

  spec names = names_after(stems, literal + rest)
  spec is_valid = is_list_after(has_begun, literal + rest)
  claim if rest.size == 0 {
    names == extended(stems, literal, [""]) and is_valid == (has_begun or literal.size > 0)
  } else if rest[0] == ',' {
    names == extended(stems, literal, [""]) + names_in(rest[1..])
      and is_valid == ((has_begun or literal.size > 0) and is_list(rest[1..]))
  } else if rest[0] == '[' and rest[1..].cut(']') is (inside, some(after)) {
    names == names_after(extended(stems, literal, numbers_in(inside)), after)
      and is_valid == (are_ranges(inside) and is_list_after(true, after))
  } else {
    not is_valid
  }
}

proof fn extends_by_nothing(stems: [[u8]]) { claim extended(stems, "", [""]) == stems }

proof fn extending_multiplies(stems: [[u8]], literal: [u8], numbers: [[u8]]) {
  claim extended(stems, literal, numbers).size == stems.size * numbers.size
  decreases stems.size

  if stems.size > 0 {
    extending_multiplies(stems[..stems.size - 1], literal, numbers)
  }
}

proof fn ranges_hold_numbers(inside: [u8]) {
  require are_ranges(inside)
  claim numbers_in(inside).size > 0 and are_names(numbers_in(inside))

  prove every range in inside.parts(',') {
    numbers_in_range(range).size > 0 and are_names(numbers_in_range(range))
  }
}

// Nothing but names comes out of a well-formed list.
proof fn lists_hold_names(stems: [[u8]], has_begun: Bool, rest: [u8]) {
  require is_list_after(has_begun, rest), stems.size > 0
  require every stem in stems { is_name_part(stem) and (stem.size > 0 or not has_begun) }
  claim names_after(stems, rest).size > 0 and are_names(names_after(stems, rest))
  decreases rest.size

  if rest.find_where(c => c is '[' | ',') is some(at) {
    (literal, following) = (rest[..at], rest[at + 1..])
    if rest[at] == ',' {
      lists_hold_names([""], false, following)
    } else if following.cut(']') is (inside, some(after)) {
      ranges_hold_numbers(inside)
      extends_to_names(stems, literal, numbers_in(inside))
      lists_hold_names(extended(stems, literal, numbers_in(inside)), true, after)
    }
  }
}

proof fn extends_to_names(stems: [[u8]], literal: [u8], numbers: [[u8]]) {
  require stems.size > 0, numbers.size > 0
  require every stem in stems {
    every number in numbers { is_name(stem + literal + number) }
  }

  claim extended(stems, literal, numbers).size > 0 and are_names(extended(stems, literal, numbers))
}
