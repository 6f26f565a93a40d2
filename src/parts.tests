const two_spans = [
  Span { start: 2, end: 5, origin: :copied(7, 100) },
  Span { start: 6, end: 8, origin: :erased },
]

fn fresh(bytes: Str) -> Part { :fresh(copy bytes.bytes) }

test "the parts give a block from any offset on" {
  expect parts_from(two_spans, "bootpump", 8, 0, 0)
    == [fresh("bo"), :copied(7, 100, 3), fresh("u"), :erased(2)]
  expect parts_from(two_spans, "bootpump", 8, 0, 1)
    == [fresh("o"), :copied(7, 100, 3), fresh("u"), :erased(2)]
  expect parts_from(two_spans, "bootpump", 8, 0, 4) == [:copied(7, 102, 1), fresh("u"), :erased(2)]
  expect parts_from(two_spans, "bootpump", 8, 0, 7) == [:erased(1)]
}

test "the last block is filled up as if it were erased" {
  expect parts_from([], "bootok", 4, 1, 1) == [:fresh(['k', 0xff, 0xff])]
}

test "a reply's parts take up 1,024 bytes at most" {
  image = List.filled(4096, u8(0))
  expect parts_from([], image, 4096, 0, 0).map(part => part.length()) == [1021]

  // The span is left for the next reply, unless all 13 of its bytes fit.
  gap = each(1008, 1009, 1021)
  late = [Span { start: gap, end: 4096, origin: :copied(1, 0) }]
  expect parts_from(late, image, 4096, 0, 0).size == if gap == 1008 { 2 } else { 1 }

  many = List.filled_by(200, n => Span { start: 20 * n, end: 20 * n + 20, origin: :copied(1, 0) })
  expect parts_from(many, image, 4096, 0, 0).size == 1024 / 13
}
