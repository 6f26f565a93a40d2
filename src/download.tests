import ./spans { Span }
import ./wire

fn download_of(source: schedule.Source, size: BlockSize) -> Int {
  of_step(Step { target: 0, source, content: 0 }, "boot", size)
}

test "a step's download counts each of its datagrams whole" {
  expect download_of(:local(1), 4096) == wire.encode(9, :move(0, 1)).size
  expect download_of(:fresh, 4096) == 267_520 / 64
  expect download_of(:fresh, 1025) == 21 + 1024 + 21 + 1

  copied = Span { start: 1500, end: 4000, origin: :copied(1, 0) }
  erased = Span { start: 4000, end: 4096, origin: :erased }
  expect download_of(:splice([copied, erased]), 4096) == (21 + 3 + 1021) + (21 + 3 + 479 + 13 + 5)
}
