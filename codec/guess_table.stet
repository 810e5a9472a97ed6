// A hash table that says where in the history each context last occurred.
part of guesser

// How a table stores a position in the history.
trait Position {
  // The longest history whose positions all fit.
  const max_history: Size
  of_index(index: Int) -> Self
  index(self) -> Int uses nothing

  // Where this position is once `distance` bytes have left the history. One that has left becomes
  // 0, which is as valid a guess as any.
  slid(self, distance: Self) -> Self
}

u16 is Position {
  max_history = 1 << 16
  inline fn of_index(index: Int) -> u16 { u16(index) }
  inline fn index(self) -> Int { self }
  inline fn slid(self, distance: u16) -> u16 { max(self, distance) - distance }
}

u32 is Position {
  max_history = 1 << 32
  inline fn of_index(index: Int) -> u32 { u32(index) }
  inline fn index(self) -> Int { self }
  inline fn slid(self, distance: u32) -> u32 { max(self, distance) - distance }
}

type Shift = Int where 64 - max_table_bits <= it < 64

// The `where` shows that every hash is a slot.
type GuessTable<P: Position + Plain + Equal> { multiplier: u64, shift: Shift, positions: List<P> }
  where positions.size == 1 << (64 - shift)

inline fn GuessTable.new(context_size: ContextSize, bits: TableBits) -> GuessTable<P> {
  claim result.model() == first_table(context_size, bits)

  // This is Fibonacci hashing. The multiplier's low zeros push the older bytes out of the product.
  unused_bits = 64 - 8 * context_size
  multiplier = ((u64(0x9e37_79b9_7f4a_7c15) >> unused_bits) | 1) <<% unused_bits
  GuessTable { multiplier, shift: 64 - bits, positions: List.filled(1 << bits, P.of_index(0)) }
}

// Records that a context occurs at `at`, and returns where it last did. The context has the latest
// eight bytes, with the newest lowest.
inline fn GuessTable.exchange(edit self, context: u64, at: Int) -> Int {
  claim result == (old self).model().guess(context)
  claim @model() == (old self).model().noting(context, at)

  replace(edit @positions[Int((context *% @multiplier) >> @shift)], P.of_index(at)).index()
}

inline fn GuessTable.forget(edit self) {
  claim @model() == @first_model()

  @positions.fill(P.of_index(0))
}

inline fn GuessTable.slide(edit self, distance: Size) {
  claim @model() == (old self).model().slid(distance)

  step = P.of_index(distance)
  for edit position in @positions { position = position.slid(step) }
}
