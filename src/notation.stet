// What a node list means. Only claims use this, and it shares nothing with the code that it checks.

pub spec fn is_name_part(text: [u8]) -> Bool {
  every c in text { c is 'a'..='z' | 'A'..='Z' | '0'..='9' | '-' | '_' | '.' }
}

pub spec fn is_name(text: [u8]) -> Bool { text.size > 0 and is_name_part(text) }

pub spec fn are_names(names: [[u8]]) -> Bool {
  every name in names { is_name(name) }
}

pub spec fn is_digits(text: [u8]) -> Bool {
  text.size > 0 and every c in text { '0' <= c <= '9' }
}

// It has at least `width` digits, and no leading zero beyond those.
pub spec fn is_padded(digits: [u8], width: Int) -> Bool {
  is_digits(digits) and (digits.size == width or digits.size > width and digits[0] != '0')
}

// Counting up from `first` reaches `last`, just as it's written.
pub spec fn counts_up_to(first: [u8], last: [u8]) -> Bool {
  is_digits(first)
    and is_padded(last, first.size)
    and value_of_digits(first, 10) <= value_of_digits(last, 10)
}

pub spec fn is_range(range: [u8]) -> Bool {
  (first, last) = range.cut('-')
  counts_up_to(first, last else first)
}

pub spec fn are_ranges(inside: [u8]) -> Bool {
  every range in inside.parts(',') { is_range(range) }
}

// Whether the rest of a list is well formed. `has_begun` says that it's partway through a name.
pub spec fn is_list_after(has_begun: Bool, rest: [u8]) -> Bool {
  decreases rest.size

  at = rest.find_where(c => c is '[' | ',')
    else return is_name_part(rest) and (has_begun or rest.size > 0)
  (literal, following) = (rest[..at], rest[at + 1..])
  if not is_name_part(literal) { return false }
  if rest[at] == ',' {
    return (has_begun or at > 0) and is_list_after(false, following)
  }

  (inside, some(after)) = following.cut(']') else return false
  are_ranges(inside) and is_list_after(true, after)
}

pub spec fn is_list(text: [u8]) -> Bool {
  opaque
  is_list_after(false, text)
}

// The numbers from `first` to `last` in order, each padded with zeros to the width of `first`.
pub spec fn counted(first: [u8], last: [u8]) -> [[u8]] {
  range_list(value_of_digits(first, 10), value_of_digits(last, 10) + 1)
    .map(number => zero_padded(number, first.size))
}

// What a range such as `08-11`, or a single number, stands for.
pub spec fn numbers_in_range(range: [u8]) -> [[u8]] {
  (first, last) = range.cut('-')
  counted(first, last else first)
}

// What the inside of a pair of brackets stands for.
pub spec fn numbers_in(inside: [u8]) -> [[u8]] {
  inside.parts(',').flat_map(range => numbers_in_range(range))
}

pub spec fn prefixed(stem: [u8], numbers: [[u8]]) -> [[u8]] { numbers.map(number => stem + number) }

// Each stem, followed by `literal` and then by each of the numbers.
pub spec fn extended(stems: [[u8]], literal: [u8], numbers: [[u8]]) -> [[u8]] {
  stems.flat_map(stem => prefixed(stem + literal, numbers))
}

// The names in the rest of a list, where `stems` are the beginnings of those that it's partway
// through.
pub spec fn names_after(stems: [[u8]], rest: [u8]) -> [[u8]] {
  decreases rest.size

  at = rest.find_where(c => c is '[' | ',') else return extended(stems, rest, [""])
  (literal, following) = (rest[..at], rest[at + 1..])
  if rest[at] == ',' {
    return extended(stems, literal, [""]) + names_after([""], following)
  }

  (inside, after) = following.cut(']')
  names_after(extended(stems, literal, numbers_in(inside)), after else "")
}

// The names that a well-formed list stands for, in order and with any repeats.
pub spec fn names_in(list: [u8]) -> [[u8]] {
  opaque
  names_after([""], list)
}

// The most names that one list may stand for, when it's read.
pub spec fn is_within_limit(names: [[u8]]) -> Bool { names.size <= 1_000_000 }

// Both have the same names, whatever their order and repeats.
pub spec fn has_just(names: [[u8]], others: [[u8]]) -> Bool {
  (every name in names { others.has(name) }) and (every name in others { names.has(name) })
}
