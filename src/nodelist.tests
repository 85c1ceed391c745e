fn expanded(text: Str) -> Text { expand(text).join(" ") }

test "ranges, plain names and several brackets are expanded" {
  expect expanded("login") == "login"
  expect expanded("cn[1-3,7],gpu1") == "cn1 cn2 cn3 cn7 gpu1"
  expect expanded("r[1-2]n[01-02]") == "r1n01 r1n02 r2n01 r2n02"
  expect expanded("cn[1-2]-ib.site,[5-6]") == "cn1-ib.site cn2-ib.site 5 6"
  expect expanded("b,a,b") == "b a b"
}

test "leading zeros are kept" {
  expect expanded("n[008-011]") == "n008 n009 n010 n011"
  expect expanded("n[9-10]") == "n9 n10"
  expect expanded("n[0,00,1,01,001]") == "n0 n00 n1 n01 n001"
  expect expand("n[08-100]").last_items(2).join(" ") == "n99 n100"
}

test "a number may be too long for an integer" {
  expect expanded("n[99999999999999999999-100000000000000000000]")
    == "n99999999999999999999 n100000000000000000000"
}

test "a range agrees with counting in integers" (first: u16, more: u8, width: u8) {
  digits = Int(width) % 8
  numbers = List.filled_by(Int(more) + 1, i => (first + i).zero_pad(digits))
  expect expand("n[{numbers[0]}-{numbers[more]}]") == numbers.map(number => "n{number}")
}

test "a malformed list is refused" {
  expect expand(each("", "a,", ",a", "a,,b")) fails :empty_name
  expect expand(each("a b", "a]", "cn00+", "(null)", "né", "a[1]]")) fails :bad_character
  expect expand(each("a[", "a[1-2", "a[1]b[2")) fails :unclosed
  expect expand(
    each("a[]", "a[1,]", "a[-1]", "a[1-]", "a[1-2-3]", "a[x]", "a[[1]]")
  ) fails :bad_range
  expect expand(each("a[2-1]", "a[10-9]", "a[01-5]")) fails :backward_range
  expect expand("a[1-010]") fails :uneven_zeros
}

test "any text is parsed or refused" (text: Text) {
  _ = parse(text) catch _ { return }
}

fn recompressed(text: Str) -> Text { compress(expand(text)) }

test "names are sorted, merged and listed once" {
  expect recompressed("n3,n1,n2,n2,n7,gpu1,login") == "gpu1,login,n[1-3,7]"
  expect recompressed("n10,n9,n8") == "n[8-10]"
  expect recompressed("r[1-2]n[01-04]") == "r1n[01-04],r2n[01-04]"
  expect recompressed("n2-ib,n1,n,n1-ib,n2") == "n,n[1-2],n[1-2]-ib"
}

test "names that differ only in their zeros stay apart" {
  expect recompressed("n1,n01,n001,n2,n02") == "n[1-2,01-02,001]"
  expect recompressed("n9,n010") == "n[9,010]"
  expect recompressed("n099,n100") == "n[099-100]"
  expect recompressed("n[08-100]") == "n[08-100]"
}

table Affix | text: Str {
  nothing   | ""
  letter    | "n"
  rack      | "r01n"
  dash      | "-"
  zero      | "0"
}

data Block { prefix: Affix, first: u8, more: u8, width: u8, suffix: Affix }

test "compressing keeps every name and adds none" (blocks: List<Block>, bare: Bool) {
  var names: List<Text> = [if bare { "n" } else { "n0" }]
  for block in blocks {
    for step in 0..=block.more % 4 {
      number = (Int(block.first) + step).zero_pad(Int(block.width) % 5)
      names.push("{block.prefix.text}{number}{block.suffix.text}")
    }
  }

  text = compress(names)
  expect expand(text).sorted() == Set.of(names).keys().sorted()
  expect recompressed(text) == text
  expect compress(names.reversed()) == text
}
