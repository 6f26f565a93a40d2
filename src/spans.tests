import ./noise { noise, with_inserted }

fn copied(start: Offset, end: Offset, source: u32, offset: Offset) -> Span {
  Span { start, end, origin: :copied(source, offset) }
}

fn filler(length: Size) -> List<u8> { List.filled(length, erased) }

test "a run is cut where the blocks of either image end, and reaches into a short last block" {
  image = noise(250, 1)
  expect copied_spans(image, with_inserted(image, 0, noise(30, 2)), 100) == [
    [copied(30, 100, 0, 0)],
    [copied(0, 30, 0, 70), copied(30, 100, 1, 0)],
    [copied(0, 30, 1, 70), copied(30, 80, 2, 0)],
  ]
}

test "a span that would cost as much as its bytes is left out" {
  image = noise(100, 1)
  shift = each(16, 17)
  expect copied_spans(image, with_inserted(image, 0, noise(shift, 2)), 100)[1].size == shift - 16
}

test "bytes that look erased aren't copied" {
  expect copied_spans(filler(200), filler(100), 100) == [[]]
}

test "long stretches of 0xff between the copied spans aren't sent" {
  block = concat([filler(60), "code", filler(16), "code", filler(17)])
  expect with_erased_spans([copied(20, 40, 1, 0)], block) == [
    Span { start: 0, end: 20, origin: :erased },
    copied(20, 40, 1, 0),
    Span { start: 40, end: 60, origin: :erased },
    Span { start: 84, end: 101, origin: :erased },
  ]
}
