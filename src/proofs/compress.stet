// Why a compressed list stands for just the names that went into it.
part of nodelist

spec fn Parts.name(self) -> [u8] { @prefix.bytes + @number + @suffix }

spec fn Parts.is_valid(self) -> Bool {
  is_name(@name())
    and is_name_part(@prefix)
    and is_name_part(@suffix)
    and (@number.size == 0 or is_digits(@number))
}

spec fn names_of(parts: [Parts]) -> [[u8]] { parts.map(one => one.name()) }

// Either one name, or several that differ only in their numbers.
spec fn is_family(family: [Parts]) -> Bool {
  family.size > 0 and every member in family {
    member.is_valid()
      and member.prefix == family[0].prefix
      and member.suffix == family[0].suffix
      and (family.size == 1 or member.number.size > 0)
  }
}

spec fn Range.spelled(self) -> [u8] {
  if @first == @last { @first } else { @first.bytes + "-" + @last }
}

proof fn counts_itself(number: [u8]) {
  require is_digits(number)
  claim counted(number, number) == [number]
}

proof fn counts_one_more(first: [u8], last: [u8], next: [u8]) {
  require counts_up_to(first, last), is_padded(next, first.size)
  require value_of_digits(next, 10) == value_of_digits(last, 10) + 1
  claim counted(first, next) == counted(first, last) + [next]

  padded_is_unique(next, first.size)
}

proof fn lengthens_last(before: [Range], after: [Range], next: [u8]) {
  require before.size > 0, after.size == before.size

  spec end = before.size - 1

  require after[..end] == before[..end],
    after[end].first == before[end].first,
    after[end].last == next
  require counts_up_to(before[end].first, before[end].last), is_padded(next, before[end].first.size)
  require value_of_digits(next, 10) == value_of_digits(before[end].last, 10) + 1

  claim numbers_of(after) == numbers_of(before) + [next]

  counts_one_more(before[end].first, before[end].last, next)
}

proof fn spells_range(range: Range) {
  require counts_up_to(range.first, range.last)
  claim is_range(range.spelled())
    and numbers_in_range(range.spelled()) == counted(range.first, range.last)
  claim not range.spelled().has(',') and not range.spelled().has(']')
}

proof fn writes_ranges(ranges: [Range], inside: [u8]) {
  require ranges.size > 0, inside == ranges.map(range => range.spelled()).join(",")
  require every range in ranges { counts_up_to(range.first, range.last) }
  claim are_ranges(inside) and not inside.has(']') and numbers_in(inside) == numbers_of(ranges)
  decreases ranges.size

  (earlier, last) = (ranges[..ranges.size - 1], ranges[ranges.size - 1])
  spells_range(last)
  parts_one(last.spelled(), ',')
  if earlier.size > 0 {
    start = earlier.map(range => range.spelled()).join(",")
    prove ranges.map(range => range.spelled())
      == earlier.map(range => range.spelled()) + [last.spelled()]
    writes_ranges(earlier, start)
    prove inside == start + "," + last.spelled()
    parts_join(start, ',', last.spelled())
  }
}

proof fn writes_brackets(family: [Parts], inside: [u8]) {
  require is_family(family), are_ranges(inside), not inside.has(']')
  require numbers_in(inside) == family.map(member => member.number.bytes)

  spec text = family[0].prefix.bytes + "[" + inside + "]" + family[0].suffix
  claim is_list(text) and names_in(text) == names_of(family)

  Parts { prefix, suffix, .. } = family[0]
  stems = prefixed(prefix, numbers_in(inside))
  reads_brackets([""], false, prefix, inside, suffix)
  prove extended([""], prefix, numbers_in(inside)) == stems
  reads_last_name(stems, true, suffix)
  ends_each(stems, suffix)
}

proof fn ends_each(stems: [[u8]], suffix: [u8]) {
  claim extended(stems, suffix, [""]) == stems.map(stem => stem + suffix)
}

// A comma joins two lists, and neither changes what the other means.
proof fn joins_lists(stems: [[u8]], has_begun: Bool, left: [u8], right: [u8]) {
  require is_list_after(has_begun, left), is_list(right)
  claim is_list_after(has_begun, left + "," + right)
  claim names_after(stems, left + "," + right) == names_after(stems, left) + names_in(right)
  decreases left.size

  if left.find_where(c => c is '[' | ',') is some(at) {
    (literal, following) = (left[..at], left[at + 1..])
    if left[at] == ',' {
      joins_lists([""], false, following, right)
    } else if following.cut(']') is (inside, some(after)) {
      reads_brackets(stems, has_begun, literal, inside, after + "," + right)
      joins_lists(extended(stems, literal, numbers_in(inside)), true, after, right)
    }
  }
}

proof fn joins_families(families: [[Parts]], written: [[u8]]) {
  require families.size > 0, written.size == families.size
  require every at in 0..families.size {
    is_list(written[at]) and names_in(written[at]) == names_of(families[at])
  }

  claim is_list(written.join(","))
  claim names_in(written.join(",")) == families.flat_map(family => names_of(family))
  decreases families.size

  end = families.size - 1
  if end > 0 {
    joins_families(families[..end], written[..end])
    joins_lists([""], false, written[..end].join(","), written[end])
  }
}

proof fn splits_into_families(parts: [Parts]) {
  require every one in parts { one.is_valid() }
  require every at in 1..parts.size { parts[at].name() != parts[at - 1].name() }

  spec families = parts.chunks_by(part => part.family())
  claim every family in families { is_family(family) }
  claim families.flat_map(family => names_of(family)) == names_of(parts)

  decreases parts.size

  if parts.size > 0 {
    first = families[0]
    prove first == parts[..first.size]
    rest = parts[first.size..]
    prove families == [first] + rest.chunks_by(part => part.family())
    splits_into_families(rest)
  }
}
