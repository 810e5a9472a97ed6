test "every header reads back, and no part of one does" {
  for body_size in 1..=settings.max_block_size {
    for is_packed in [false, true] {
      var buffer = [u8(0); max_header_size]
      header = Header { body_size, is_packed }
      start = header.write(edit buffer)
      expect read_header(buffer[start..], body_size) == (header, max_header_size - start)
      expect read_header(buffer[start..max_header_size - 1], body_size) is none
    }
  }
}

test "a header is refused if it's too long, or its body is empty or larger than a block" {
  expect read_header([0x82, 0x80, 0x80], 256) fails :bad_header
  expect read_header([each(u8(0), u8(1))], 256) fails :bad_header
  expect read_header([0x82, 0x04], 256) fails :bad_header
}
