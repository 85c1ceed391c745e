fn expanded(text: Str) -> Text { expand(text).join(" ") }

test "ranges, plain names and several brackets are expanded" {
  expect expanded("login") == "login"
  expect expanded("cn[1-3,7],gpu1") == "cn1 cn2 cn3 cn7 gpu1"
  expect expanded("r[1-2]n[01-02]") == "r1n01 r1n02 r2n01 r2n02"
  expect expanded("cn[1-2]-ib.site,[5-6]") == "cn1-ib.site cn2-ib.site 5 6"
  expect expanded("b,a,b") == "b a b"
}

test "leading zeros are kept" {
  expect expanded("n[008-011]") == "n008 n009 n010 n011"
  expect expanded("n[9-10]") == "n9 n10"
  expect expanded("n[0,00,1,01,001]") == "n0 n00 n1 n01 n001"
  expect expand("n[08-100]").last_items(2).join(" ") == "n99 n100"
}

test "a number may be too long for an integer" {
  expect expanded("n[99999999999999999999-100000000000000000000]")
    == "n99999999999999999999 n100000000000000000000"
}

test "a range agrees with counting in integers" (first: u16, more: u8, width: u8) {
  digits = Int(width) % 8
  numbers = List.filled_by(Int(more) + 1, i => (first + i).zero_pad(digits))
  expect expand("n[{numbers[0]}-{numbers[more]}]") == numbers.map(number => "n{number}")
}

test "a malformed list is refused" {
  expect expand(each("", "a,", ",a", "a,,b")) fails :empty_name
  expect expand(each("a b", "a]", "cn00+", "(null)", "né", "a[1]]")) fails :bad_character
  expect expand(each("a[", "a[1-2", "a[1]b[2")) fails :unclosed
  expect expand(
    each("a[]", "a[1,]", "a[-1]", "a[1-]", "a[1-2-3]", "a[x]", "a[[1]]")
  ) fails :bad_range
  expect expand(each("a[2-1]", "a[10-9]", "a[01-5]")) fails :backward_range
  expect expand("a[1-010]") fails :uneven_zeros
}

fn is_accepted(list: Str) -> Bool {
  _ = parse(list) catch problem {
    expect problem.message.contains("1000000")
    return false
  }

  true
}

table Count | value: Int {
  one       | 1
  two       | 2
  thousand  | 1000
  half      | 500_000
  nearly    | 999_999
  limit     | 1_000_000
  over      | 1_000_001
  wrapping  | 4_294_967_296
}

// The last of these is too large for an Int, and counting on from it carries through every digit.
table First | value: i128 {
  zero      | 0
  nine      | 9
  huge      | 99_999_999_999_999_999_999
}

data Span { first: First, count: Count, zeros: Bool }
type Bracket = List<Span> where 1 <= it.size <= 2
type Pattern = List<Bracket> where it.size <= 2
type Patterns = List<Pattern> where 1 <= it.size <= 3

fn Span.text(self) -> Text {
  ends = [@first.value, @first.value + @count.value - 1]
  ends.map(number => "{number}".pad_start(if @zeros { 25 } else { 0 }, '0')).join("-")
}

test "a list is refused just when it has over a million names" (patterns: Patterns) {
  var parts = List<Text>(), total: i128 = 0
  for pattern in patterns {
    var part = "n", count: i128 = 1
    for bracket in pattern {
      part.add("[{bracket.map(span => span.text()).join(",")}]x")
      count *= bracket.sum(span => span.count.value)
    }

    parts.push(part)
    total += count
  }

  expect is_accepted(parts.join(",")) == (total <= 1_000_000)
}

test "a list's limit is exactly a million names" {
  list = each("n[1-1000000]", "r[1-1000]n[000-999]", "n[1-500000,1-500000]", "n,n[2-1000000]")
  expect is_accepted(list) and not is_accepted("{list},x")
  expect not is_accepted(each("n[0-1000000]", "n[1-{"9".repeat(40)}]", "[0-1]".repeat(64)))
}

test "any text is parsed or refused" (text: Text) {
  _ = parse(text) catch _ { return }
}

fn recompressed(text: Str) -> Text { compress(expand(text)) }

test "names are sorted, merged and listed once" {
  expect recompressed("n3,n1,n2,n2,n7,gpu1,login") == "gpu1,login,n[1-3,7]"
  expect recompressed("n10,n9,n8") == "n[8-10]"
  expect recompressed("r[1-2]n[01-04]") == "r1n[01-04],r2n[01-04]"
  expect recompressed("n2-ib,n1,n,n1-ib,n2") == "n,n[1-2],n[1-2]-ib"
}

test "names that differ only in their zeros stay apart" {
  expect recompressed("n1,n01,n001,n2,n02") == "n[1-2,01-02,001]"
  expect recompressed("n9,n010") == "n[9,010]"
  expect recompressed("n099,n100") == "n[099-100]"
  expect recompressed("n[08-100]") == "n[08-100]"
}

table Affix | text: Str {
  nothing   | ""
  letter    | "n"
  rack      | "r01n"
  dash      | "-"
  zero      | "0"
}

data Block { prefix: Affix, first: u8, more: u8, width: u8, suffix: Affix }

test "compressing keeps every name and adds none" (blocks: List<Block>, bare: Bool) {
  var names: List<Text> = [if bare { "n" } else { "n0" }]
  for block in blocks {
    for step in 0..=block.more % 4 {
      number = (Int(block.first) + step).zero_pad(Int(block.width) % 5)
      names.push("{block.prefix.text}{number}{block.suffix.text}")
    }
  }

  text = compress(names)
  expect expand(text).sorted() == Set.of(names).keys().sorted()
  expect recompressed(text) == text
  expect compress(names.reversed()) == text
}
