test "a SPLICE's parts are spelled as PROTOCOL.md says" {
  parts: List<Part> = [:fresh(['o', 'k']), :copied(1, 2, 3), :erased(4)]
  datagram = encode(9, :splice(5, parts))
  expect datagram[4] == 0x86 and datagram.be32(13) == 5
  expect datagram[17..datagram.size - 4]
    == concat([[0, 0, 2, 'o', 'k'], [1, 0, 0, 0, 1, 0, 0, 0, 2, 0, 0, 0, 3], [2, 0, 0, 0, 4]])
  expect datagram.size == 21 + parts.sum(part => part.size())
}
