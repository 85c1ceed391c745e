// The compressed notation for lists of nodes, such as `cn[008-011,020],gpu1,rack[1-2]n[01-04]`.
//
// Numbers are kept as their digits and never as integers, so that `n01` can't turn into `n1`.
part proofs/nodelist, proofs/compress

import ./notation {
  are_names, are_ranges, counted, counts_up_to, extended, has_just, is_digits, is_list,
  is_list_after, is_name, is_name_part, is_padded, is_range, is_within_limit, names_after, names_in,
  numbers_in, numbers_in_range, prefixed,
}

const name_characters = ascii_set_where(c => c.is_letter() or c.is_digit() or c is '-' | '_' | '.')

// The most names that one list may stand for, counting repeats.
const max_names = 1_000_000

// Counting stops one past the limit, so that no list can overflow it.
const past_limit = max_names + 1
type NameCount = Int where 0 <= it <= past_limit

pub table Problem | message: Str {
  empty_name      | "a name is empty"
  bad_character   | "a name may only have letters, digits, '-', '_' and '.'"
  unclosed        | "a '[' is never closed"
  bad_range       | "brackets may only hold numbers and ranges, as in [1,4-7]"
  backward_range  | "a range runs backward"
  uneven_zeros    | "the two ends of a range disagree about leading zeros"
  too_many_names  | "it stands for more than 1000000 names"
}

// The numbers from `first` to `last`, each with at least as many digits as `first`.
data Range { first: Str, last: Str }

// Literal text, and the brackets that follow it. At the end of a name there may be no ranges.
type Piece { text: Str, ranges: List<Range> }
  claim every range in @ranges { counts_up_to(range.first, range.last) }

// A node list that is known to be well formed. Each pattern is one of its comma-separated parts.
pub type NodeList { patterns: List<List<Piece>> }
  claim is_within_limit(all_names(@patterns))

// Counts up like an odometer, so "009" becomes "010" and "99" becomes "100".
fn next_number(digits: Str) -> Text {
  claim if is_digits(digits) {
    value_of_digits(result, 10) == value_of_digits(digits, 10) + 1
      and is_padded(result, digits.size)
      and (digits[0] == '0' or result[0] != '0')
  }

  at = digits.bytes.find_last_where(digit => digit != '9') else {
    proof carries("", "1", digits, "0".repeat(digits.size))
    return "1" + "0".repeat(digits.size)
  }

  proof raises_digit(digits, at, "0".repeat(digits.size - at - 1))
  "{digits[..at]}{Char(digits[at] + 1)}" + "0".repeat(digits.size - at - 1)
}

pub fn is_number(text: Str) -> Bool { not text.is_empty() and text.bytes.all(c => c.is_digit()) }

fn parse_range(text: Str) -> Range {
  claim if succeeds { counted(result.first, result.last) == numbers_in_range(text) }
  claim succeeds == is_range(text)
  claim if succeeds { counts_up_to(result.first, result.last) }

  (first, after_dash) = text.cut('-')
  last = after_dash else first
  if not is_number(first) or not is_number(last) { fail Problem.bad_range }
  proof compares_digits(first, last)
  if (last.size, last) < (first.size, first) { fail Problem.backward_range }

  // Counting up never adds a leading zero, so it would run past a `last` such as that of [1-010].
  if last.size > first.size and last.starts_with("0") { fail Problem.uneven_zeros }

  Range { first, last }
}

fn parse_ranges(inside: Str) -> List<Range> {
  claim succeeds == are_ranges(inside)
  claim if succeeds { result.size > 0 and numbers_of(result) == numbers_in(inside) }
  claim if succeeds {
    every range in result { counts_up_to(range.first, range.last) }
  }

  ranges = inside.split(',').map(part => parse_range(part))
  proof flat_map_same(
    ranges,
    range => counted(range.first, range.last),
    inside.parts(','),
    part => numbers_in_range(part),
  )
  ranges
}

// Subtracts a digit at a time, since the ends of a short range may be too long for an integer.
fn Range.count(self) -> NameCount {
  proved require counts_up_to(@first, @last)
  claim result == min(counted(@first, @last).size, past_limit)

  padding = @last.size - @first.size
  var gap = 0
  for at, high in @last.bytes {
    invariant gap == min(
      value_of_digits(@last.bytes[..at], 10)
        - value_of_digits(@first.bytes[..max(at - padding, 0)], 10),
      max_names,
    )

    low = if at < padding { '0' } else { @first[at - padding] }
    gap = min(gap * 10 + Int(high) - Int(low), max_names)
  }

  gap + 1
}

fn Piece.count(self) -> NameCount {
  claim result == min(@numbers().size, past_limit)

  if @ranges.is_empty() { return 1 }

  var count = 0
  for range in @ranges { count = min(count + range.count(), past_limit) }
  count
}

fn count_pattern(pieces: [Piece]) -> NameCount {
  claim result == min(pattern_names(pieces).size, past_limit)

  var count = 1
  for done, piece in pieces {
    // Each piece multiplies the names so far by its own count.
    proof extending_multiplies(pattern_names(pieces[..done]), piece.text, piece.numbers())
    count = min(count * piece.count(), past_limit)
  }

  count
}

// Counts the names without making any.
fn count_names(patterns: [List<Piece>]) -> NameCount {
  claim result == min(all_names(patterns).size, past_limit)

  var count = 0
  for pattern in patterns { count = min(count + count_pattern(pattern), past_limit) }
  count
}

fn parse_patterns(text: Str) -> List<List<Piece>> {
  claim succeeds == is_list(text)
  claim if succeeds { all_names(result) == names_in(text) }

  var patterns = List<List<Piece>>(), pieces = List<Piece>(), rest = text
  loop {
    invariant names_in(text) == all_names(patterns) + names_after(pattern_names(pieces), rest)
    invariant is_list(text) == is_list_after(pieces.size > 0, rest)

    literal = rest[..rest.skip(0, name_characters)]
    spec (stems, has_begun, unread) = (pattern_names(pieces), pieces.size > 0, rest)
    rest = rest[literal.size..]
    prove is_name_part(literal) and unread == literal.bytes + rest
    proof reads_piece(stems, has_begun, literal, rest)
    if rest.strip_prefix("[") is some(opened) {
      (inside, some(after)) = opened.cut(']') else fail Problem.unclosed
      pieces.push(Piece { text: literal, ranges: parse_ranges(inside) })
      prove pattern_names(pieces) == extended(stems, literal, numbers_in(inside))
      rest = after
      continue
    }

    if not rest.is_empty() and not rest.starts_with(",") { fail Problem.bad_character }
    if not literal.is_empty() { pieces.push(Piece { text: literal, ranges: [] }) }
    if pieces.is_empty() { fail Problem.empty_name }
    prove pattern_names(pieces) == extended(stems, literal, [""]) by { extends_by_nothing(stems) }
    patterns.push(replace(edit pieces, []))
    rest = rest.strip_prefix(",") else return patterns
  }
}

pub fn parse(text: Str) -> NodeList {
  claim succeeds == (is_list(text) and is_within_limit(names_in(text)))
  claim if succeeds { all_names(result.patterns) == names_in(text) }

  patterns = parse_patterns(text)
  if count_names(patterns) > max_names { fail Problem.too_many_names }
  NodeList { patterns }
}

fn Range.add_names(self, stem: Str, edit names: List<Text>) {
  proved require counts_up_to(@first, @last)
  claim terminates
  claim names == old names + prefixed(stem, counted(@first, @last))

  var number: Text = @first
  while number != @last {
    invariant counts_up_to(@first, number)
      and value_of_digits(number, 10) <= value_of_digits(@last, 10)
    invariant names == old names + prefixed(stem, counted_before(@first, number))
    decreases value_of_digits(@last, 10) - value_of_digits(number, 10)

    proof padded_is_unique(number, @first.size)
    names.push("{stem}{number}")
    number = next_number(number)
  }

  names.push("{stem}{@last}")
}

fn Piece.extend_names(self, stems: [Text]) -> List<Text> {
  claim result == extended(stems, @text, @numbers())

  var names = List<Text>()
  for stem in stems {
    longer = "{stem}{@text}"
    spec before = names
    for done, range in @ranges {
      invariant names == before + prefixed(longer, numbers_of(@ranges[..done]))

      range.add_names(longer, edit names)
    }

    if @ranges.is_empty() { names.push(longer) }
  }

  names
}

// Returns the names in the order that they're written, with any repeats.
pub fn NodeList.names(self) -> List<Text> {
  claim result == all_names(@patterns)

  var all = List<Text>()
  for pattern in @patterns {
    var names: List<Text> = [""]
    for piece in pattern { names = piece.extend_names(names) }
    all.append(names)
  }

  all
}

pub fn expand(text: Str) -> List<Text> {
  // A list expands to just the names that it stands for, in order and with their leading zeros.
  claim if succeeds { result == names_in(text) }
  claim succeeds == (is_list(text) and is_within_limit(names_in(text)))
  claim if succeeds { result.size > 0 and are_names(result) }

  prove if is_list(text) { names_in(text).size > 0 and are_names(names_in(text)) } by {
    lists_hold_names([""], false, text)
  }

  parse(text).names()
}

// A name, cut around its last run of digits. A name with no digits is all prefix.
data Parts { prefix: Str, number: Str, suffix: Str }

fn parts_of(name: Str) -> Parts {
  claim result.name() == name
  claim if is_name(name) { result.is_valid() }

  last = name.bytes.find_last_where(c => c.is_digit())
    else return Parts { prefix: name, number: "", suffix: "" }
  first = name.bytes[..last].find_last_where(c => not c.is_digit()).map(at => at + 1) else 0
  Parts { prefix: name[..first], number: name[first..last + 1], suffix: name[last + 1..] }
}

// Names with the same family can share one pair of brackets.
fn Parts.family(self) -> (Str, Bool, Str) { (@prefix, not @number.is_empty(), @suffix) }

pub fn name_order(name: Str) -> ((Str, Bool, Str), Int, Str) {
  parts = parts_of(name)
  (parts.family(), parts.number.size, parts.number)
}

// Sorts names as `compress` lists them, so that n9 comes before n10.
pub fn sort_names(edit names: List<Text>) { names.sort_by(name => name_order(name)) }

fn ranges_of(family: [Parts]) -> List<Range> {
  proved require every member in family { is_digits(member.number) }
  claim numbers_of(result) == family.map(member => member.number.bytes)
  claim every range in result { counts_up_to(range.first, range.last) }

  var ranges = List<Range>()
  for at, member in family {
    invariant numbers_of(ranges) == family[..at].map(one => one.number.bytes)

    spec before = ranges
    if edit ranges.last() is some(range) and next_number(range.last) == member.number {
      range.last = member.number
      proof lengthens_last(before, ranges, member.number)
    } else {
      ranges.push(Range { first: member.number, last: member.number })
      proof counts_itself(member.number)
    }
  }

  ranges
}

fn Range.written(self) -> Text {
  claim result == @spelled()

  if @first == @last { "{@first}" } else { "{@first}-{@last}" }
}

fn write_family(family: [Parts]) -> Text {
  proved require is_family(family)
  claim is_list(result) and names_in(result) == names_of(family)

  Parts { prefix, number, suffix } = family[0]
  if family.size == 1 { return "{prefix}{number}{suffix}" }
  ranges = ranges_of(family).map(range => range.written()).join(",")
  proof writes_ranges(ranges_of(family), ranges)
  proof writes_brackets(family, ranges)
  "{prefix}[{ranges}]{suffix}"
}

// Writes one or more names, as `expand` returns them, as a sorted list that has each of them once.
pub fn compress(names: [Text]) -> Text {
  require not names.is_empty()
  proved require are_names(names)

  // The list is well formed, and no name is lost or made up.
  claim is_list(result) and has_just(names_in(result), names)
  claim if is_within_limit(names_in(result)) {
    (every name in names { expand(result).has(name) })
      and every name in expand(result) { names.has(name) }
  }

  var sorted = copy names
  sort_names(edit sorted)
  sorted.dedup()
  parts = sorted.map(name => parts_of(name))
  families = parts.chunks_by(part => part.family())
  prove has_just(sorted, names) and names_of(parts) == sorted
  proof splits_into_families(parts)
  written = families.map(family => write_family(family))
  proof joins_families(families, written)
  written.join(",")
}
