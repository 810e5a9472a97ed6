import ./samples { Piece, bytes_of, noise, status_text, tiny }

// Takes a block through both ends, and returns whether it was packed.
fn transfer(edit sender: Packer, edit receiver: Unpacker, block: [u8]) -> Bool {
  var buffer = List.filled(block.size + bits.padding, u8(0xff))
  packed_size = sender.pack(block, edit buffer)
  if packed_size is some(size) {
    buffer[size..].fill(0xff)
    expect receiver.unpack(buffer, size) == block.size
  } else {
    receiver.learn(block)
  }

  expect receiver.latest(block.size) == block
  expect prefix_code.codes_agree(receiver.code.value, sender.code.value)
  expect guesser.guessers_agree(receiver.guesser, sender.guesser)
  packed_size is not none
}

test "both ends agree after every block" (blocks: List<List<Piece>>) {
  var sender = Packer(tiny), receiver = Unpacker(tiny)
  for pieces in blocks {
    _ = transfer(edit sender, edit receiver, bytes_of(pieces).first_items(tiny.block_size()))
  }
}

test "a block that would grow isn't packed, but later blocks can match it" {
  var sender = Packer(Settings {}), receiver = Unpacker(Settings {})
  expect transfer(edit sender, edit receiver, status_text(20))
  expect not transfer(edit sender, edit receiver, noise(500))
  expect transfer(edit sender, edit receiver, noise(500))
  expect transfer(edit sender, edit receiver, status_text(20))
}

test "every size of match survives packing" {
  settings = Settings { history_bits: 13 }
  var sender = Packer(settings), receiver = Unpacker(settings)
  for size in 1..=max_match + 2 {
    _ = transfer(edit sender, edit receiver, List.filled(size, u8(0)))
  }
}

test "a packed block with a byte too few or too many is refused" {
  var sender = Packer(tiny), receiver = Unpacker(tiny), buffer = [u8(0); 300]
  size = try sender.pack(status_text(3), edit buffer)
  expect receiver.unpack(buffer, size + each(-1, 1)) is none
}

test "a packed block with no end is refused" {
  var receiver = Unpacker(Settings {})
  literal = Encoder().codeword('a')
  var writer = BitWriter(), buffer = [u8(0); 100]
  for _ in 0..100 { writer.put(edit buffer, literal.bits, literal.size) }
  expect receiver.unpack(buffer[..50], 50 - bits.padding) is none
}

test "a packed block that restores to nothing is refused" {
  var receiver = Unpacker(tiny), writer = BitWriter(), buffer = [u8(0); 100]
  end = Encoder().codeword(end_symbol)
  writer.put(edit buffer, end.bits, end.size)
  expect receiver.unpack(buffer, writer.size()) is none
}

test "an end that forgets is as good as new, even after a slide and a refused block" {
  settings = Settings { history_bits: each(10, 16, 17) }
  var sender = Packer(settings), receiver = Unpacker(settings)
  for block in status_text(3000).chunks(settings.block_size()) {
    _ = transfer(edit sender, edit receiver, block)
  }

  expect receiver.unpack(noise(50), 50 - bits.padding) is none
  sender.forget()
  receiver.forget()

  var new_sender = Packer(settings), new_receiver = Unpacker(settings)
  for block in status_text(30).chunks(256) {
    _ = transfer(edit sender, edit new_receiver, block)
    _ = transfer(edit new_sender, edit receiver, block)
  }
}
