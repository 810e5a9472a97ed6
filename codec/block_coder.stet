// Turns a block into prefix-coded tokens, and back. The sender has a Packer and the receiver an
// Unpacker, and every block has to pass through both, in order: `pack` at the sender, and at the
// receiver `unpack`, or `learn` if the block was sent plain.
//
// The symbols are:
//   0 to 255    a literal byte
//   256 to 318  the long context's guess is right for 2 to 64 bytes
//   319         the same for 65 to 1088 bytes. Ten more bits follow, with the size less 65
//   320 to 383  the same again, for the short context's guess
//   384         the end of the block
part proofs/block_model

import ./bits { BitReader, BitWriter, bits_of, bytes_holding, has_bits }
import ./guesser {
  GuessModel, Guesser, MatchSize, Overlong, Token, TokenLog, max_match, min_match, size_of,
}
import ./prefix_code {
  CodeModel, Decoder, Encoder, Symbol, is_prefix_code, max_code_bits, symbol_count, word_of,
}
import ./settings { BlockSize, Settings, max_block_size }

const size_classes = 64
const first_long_symbol = 256
const first_short_symbol = first_long_symbol + size_classes
const end_symbol = first_short_symbol + size_classes
const min_extended_match = min_match + size_classes - 1
const extension_bits = 10

expect end_symbol == symbol_count - 1
expect max_match == min_extended_match + (1 << extension_bits) - 1

pub type Packer { guesser: Guesser, code: Box<Encoder> }
  claim @model().is_sound() and @code.is_built()

pub fn Packer.new(settings: Settings) -> Packer {
  claim result.model() == result.first_model() == first_coder(settings)

  Packer { guesser: Guesser(settings), code: Box.of(Encoder()) }
}

// Forgets every block so far. The other end has to do so at the same place.
pub fn Packer.forget(edit self) {
  claim @model() == @first_model() == (old self).first_model()

  @guesser.forget()
  @code.forget()
}

// Writes the packed block at the start of `buffer` and returns its size, or none if that wouldn't
// be smaller than the block. Either way, the tables and the code learn the whole block.
pub simd fn Packer.pack(edit self, block: [u8], edit buffer: [u8]) -> BlockSize? {
  require block.size <= @guesser.block_size(), buffer.size >= block.size + bits.padding
  spec start = (old self).model()
  proved require 0 < block.size <= @model().block_size()
  claim if result is some(size) { size < block.size and buffer[..size] == start.packed(block) }
  claim if result is none { start.packed(block).size >= block.size }
  claim @model() == start.after(block) and @model().block_size() == start.block_size()
  claim @first_model() == (old self).first_model()

  var writer = BitWriter(), log: TokenLog = proof_only([])
  edit code = @code.value
  @guesser.scan(block, edit log, token => {
    invariant code.is_built() and code.model() == counting_all(start.code, log)
    invariant writer.has_written(buffer) and writer.written == bits_for(start.code.sizes, log)
    invariant buffer.size == old buffer.size
    invariant if log.last() is some(:end) { writer.has_stored(buffer) }

    proof counts_are_sound(start.code, log, max_block_size)
    write_token(edit code, edit writer, edit buffer, token)
  })

  proof counts_are_sound(start.code, log, 2 * block.size)
  @code.end_block(block.size)
  if writer.size() < block.size { writer.size() } else { none }
}

pub type Unpacker { guesser: Guesser, code: Box<Decoder> }

pub fn Unpacker.new(settings: Settings) -> Unpacker {
  claim result.model() == result.first_model() == first_coder(settings) and result.is_sound()

  Unpacker { guesser: Guesser(settings), code: Box.of(Decoder()) }
}

// Forgets every block so far, including one that `unpack` refused.
pub fn Unpacker.forget(edit self) {
  claim @model() == @first_model() == (old self).first_model() and @is_sound()

  @guesser.forget()
  @code.forget()
}

// Changes the tables and the code just as the sender's `pack` did.
pub simd fn Unpacker.learn(edit self, block: [u8]) {
  require block.size <= @guesser.block_size()
  spec start = (old self).model()
  proved require @is_sound() and 0 < block.size <= @model().block_size()
  claim @model() == start.after(block)
    and @is_sound()
    and @model().block_size() == start.block_size()
  claim @first_model() == (old self).first_model()

  var log: TokenLog = proof_only([])
  @guesser.scan(block, edit log, token => {
    invariant @code.is_built() and @code.model() == counting_all(start.code, log)

    proof counts_are_sound(start.code, log, max_block_size)
    @code.count(symbol_of(token))
  })

  proof counts_are_sound(start.code, log, 2 * block.size)
  @code.end_block(block.size)
}

// Restores the block that's packed in buffer[..packed_size]. Returns none if those bytes aren't
// exactly one block, and the coder is then of no use until it forgets.
pub simd fn Unpacker.unpack(edit self, buffer: [u8], packed_size: BlockSize) -> BlockSize? {
  require buffer.size >= packed_size + bits.padding
  spec start = (old self).model()
  spec body = buffer[..packed_size]
  proved require @is_sound()
  claim every sent: List<u8> {
    if start.packs(sent, body) { result == sent.size and @model() == start.after(sent) }
  }

  claim if result is some(size) {
    packed_size < size <= @model().guesses.history.size
      and size <= start.block_size()
      and @is_sound()
      and @model().block_size() == start.block_size()
  }

  claim @first_model() == (old self).first_model()

  var reader = BitReader(buffer), log: TokenLog = proof_only([])
  edit code = @code.value
  size = @guesser.restore(edit log, () => {
    invariant code.is_built()
      and code.model() == counting_all(start.code, log)
      and reader.is_on(buffer)

    // If a sender packed this body, the tokens so far are the ones that it wrote.
    invariant every sent: List<u8> {
      if start.packs(sent, body) { has_read(start, sent, log, reader.position()) }
    }

    prove every sent: List<u8> {
      if start.packs(sent, body) { is_reading(start, sent, log, buffer, reader.position()) }
    } by {
      sent_token_is_next(start, sent, buffer, packed_size, log, reader.position())
    }

    proof counts_are_sound(start.code, log, max_block_size)
    read_token(edit code, edit reader, buffer)
  }) catch Overlong(_) {
    return none
  }

  prove every sent: List<u8> {
    if start.packs(sent, body) {
      log == start.tokens_for(sent) and size == sent.size and reader.size() == packed_size
    }
  } by {
    sent_block_is_read(start, sent, body)
  }

  if reader.size() != packed_size { return none }

  // A sender would have stored this plain. Empty blocks would add to the code's counts without
  // bringing their halving any nearer, until one overflowed.
  if size <= packed_size { return none }

  proof counts_are_sound(start.code, log, 2 * size)
  @code.end_block(size)
  prove every sent: List<u8> {
    if start.packs(sent, body) { @model() == start.after(sent) }
  } by {
    unfold start.after(sent)
  }

  size
}

// The bytes of the latest block, given its size.
pub fn Unpacker.latest(self, size: BlockSize) -> [u8] {
  proved require size <= @model().guesses.history.size
  claim result.size == size and @model().ends_with(result)

  @guesser.latest(size)
}

inline fn symbol_of(token: Token) -> Symbol {
  claim result == symbol_for(token)

  match token {
    :literal(byte) => byte
    :guessed(:long, size) => first_long_symbol + size_class(size)
    :guessed(:short, size) => first_short_symbol + size_class(size)
    :end => end_symbol
  }
}

inline fn size_class(size: MatchSize) -> Int { min(size, min_extended_match) - min_match }

inline fn write_token(edit code: Encoder, edit writer: BitWriter, edit buffer: [u8], token: Token) {
  spec sizes = (old code).model().sizes
  spec was_sound = (old code).is_built()
    and (old code).model().is_sound(max_block_size)
    and (old writer).has_written(old buffer)
  claim if was_sound {
    code.model() == (old code).model().counting(symbol_for(token))
  }

  claim if was_sound {
    code.is_built()
      and writer.has_written(buffer)
      and writer.written == old writer.written + token_bits(sizes, token)
  }

  claim if was_sound and token is :end { writer.has_stored(buffer) }

  symbol = symbol_of(token)
  code.count(symbol)
  codeword = code.codeword(symbol)
  proof if was_sound { prefix_code.word_fits(sizes, symbol) }

  // Matches come often enough to keep the writer from filling up.
  if token is :literal(_) {
    writer.hold(edit buffer, codeword.bits, codeword.size)
  } else {
    writer.put(edit buffer, codeword.bits, codeword.size)
  }

  if token is :guessed(_, size) and size >= min_extended_match {
    writer.put(edit buffer, u16(size - min_extended_match), extension_bits)
  }
}

// A block that has no end fails when the buffer runs out.
inline fn read_token(edit code: Decoder, edit reader: BitReader, buffer: [u8]) -> Token
    fails Overlong {
  spec sizes = (old code).model().sizes
  spec position = (old reader).position()
  spec was_sound = (old code).is_built()
    and (old code).model().is_sound(max_block_size)
    and (old reader).is_on(buffer)
  claim if succeeds and was_sound {
    code.model() == (old code).model().counting(symbol_for(result))
  }

  claim if succeeds and was_sound { code.is_built() and reader.is_on(buffer) }
  claim every sent: Token {
    if was_sound and is_next(sent, sizes, buffer, position) {
      succeeds and result == sent and reader.position() == position + token_bits(sizes, sent).size
    }
  }

  entry = code.decode(reader.peek(max_code_bits))
  prove every sent: Token {
    if was_sound and is_next(sent, sizes, buffer, position) {
      entry.symbol() == symbol_for(sent)
        and entry.size() + extra_bits(sent).size == token_bits(sizes, sent).size
    }
  } by {
    prefix_code.word_fits(sizes, symbol_for(sent))
    bits.field_is_next(
      reader,
      buffer,
      u16(word_of(sizes, symbol_for(sent))),
      sizes[symbol_for(sent)],
    )
  }

  // Any other symbol's marked size is more than a window holds, so one test finds a literal whose
  // bits are ready. Matches come often enough to keep the window topped up.
  if reader.try_skip(entry.marked_size) {
    code.count(entry.low_byte)
    return :literal(entry.low_byte)
  }

  symbol = entry.symbol()
  if not reader.skip(buffer, entry.size()) { fail Overlong {} }
  code.count(symbol)
  if symbol < first_long_symbol { return :literal(u8(symbol)) }

  if symbol == end_symbol { return :end }

  var size = min_match + symbol % size_classes
  if size == min_extended_match {
    prove every sent: Token {
      if was_sound and is_next(sent, sizes, buffer, position) {
        size_of(sent) == size + reader.peek(extension_bits)
      }
    } by {
      fields_are_next(sent, sizes, buffer, position)
      bits.field_is_next(reader, buffer, u16(size_of(sent) - size), extension_bits)
    }

    size += reader.peek(extension_bits)
    if not reader.skip(buffer, extension_bits) { fail Overlong {} }
  }

  :guessed(if symbol < first_short_symbol { :long } else { :short }, size)
}
