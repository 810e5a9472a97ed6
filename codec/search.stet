// Looks for a sound restart point in the input of a receiver that has lost its place.
part proofs/passing

import ./frame { StreamModel, opening_size, restart_point_size }
import ./settings { Settings }

// Input that opens with other settings may be damaged. But it may also be an undamaged stream,
// whose text holds what looks like a restart point for this receiver. So the search steps over that
// stream's frames, until it meets something that isn't one.
type Place =
  | opening(taken: Size)
  | header(Settings, taken: Size)
  | body(Settings, left: Size)  // This includes the checksum.
  | anywhere

// No restart point starts with a zero, so none is found before all of it has been taken.
pub type Search {
  place: Place,
  pub readonly latest: [u8; restart_point_size] = [0; restart_point_size],

  // For the claims, every byte that it has taken.
  pub readonly taken: ProofOnly<List<u8>> = proof_only([]),

  // For the claims, the last of those, among which a restart point may start.
  searchable: ProofOnly<List<u8>> = proof_only([]),
}
  claim is_window(@latest, @searchable)

pub fn Search.new() -> Search { Search { place: :anywhere } }

// A search of input that has begun with these bytes, which are too few for an opening.
pub fn Search.in_opening(start: [u8]) -> Search {
  proved require start.size < opening_size
  claim every other: OtherStream {
    if other.is_undamaged() and start.is_prefix_of(other.bytes) {
      result.is_passing(other) and result.taken == start
    }
  }

  var search = Search { place: :opening(0) }
  for at, byte in start {
    invariant search.taken == start[..at] and search.searchable == search.taken
    invariant search.place == :opening(at)

    search.take_byte(byte)
  }

  search
}

// Takes the input as far as the end of its first sound restart point, or else all of it. Returns
// how many bytes it took.
pub fn Search.scan(edit self, input: [u8]) -> Size {
  claim min(1, input.size) <= result <= input.size
  claim @taken == old @taken + input[..result]
  claim every other: OtherStream {
    if (old self).is_passing(other)
        and (old @taken + input).is_prefix_of(other.bytes)
        and input.size > 0 {
      @is_not_misled(other)
    }
  }

  for at, byte in input {
    invariant @taken == old @taken + input[..at] and (at == 0 or @found() is none)
    invariant every other: OtherStream {
      if (old self).is_passing(other) and (old @taken + input).is_prefix_of(other.bytes) {
        @is_passing(other)
      }
    }

    @take_byte(byte)
    if @found() is not none { return at + 1 }
  }

  input.size
}

// The count in the latest bytes, if they're a sound restart point for any settings.
pub fn Search.found(self) -> u64? { frame.count_in(@latest) }

fn Search.take_byte(edit self, byte: u8) {
  claim @taken == old @taken + [byte]
  claim if old @place is :opening(size) and size + 1 < opening_size {
    @place == :opening(size + 1) and @searchable == old @searchable + [byte]
  }

  claim every other: OtherStream {
    if (old self).is_passing(other) and @taken.is_prefix_of(other.bytes) { @is_not_misled(other) }
  }

  @latest.copy_items(1, 0, restart_point_size - 1)
  @latest[restart_point_size - 1] = byte
  @taken = proof_only(@taken + [byte])
  @searchable = proof_only(@searchable + [byte])
  match @place {
    :opening(taken) => @place = after_opening(@latest.last_items(taken + 1))
    :header(other, taken) => @place = after_header(other, @latest.last_items(taken + 1))
    :body(other, left) => @place = if left > 1 { :body(other, left - 1) } else { :header(other, 0) }
    :anywhere => return
  }

  // No restart point starts in that stream's opening or in one of its frames.
  if @place is :header(_, 0) | :body(_, _) {
    @latest.fill(0)
    @searchable = proof_only([])
  }
}

// Where the search is once the input has begun with these bytes.
fn after_opening(bytes: [u8]) -> Place {
  if bytes.size < opening_size { return :opening(bytes.size) }
  other = Settings.from_bytes(bytes) else return :anywhere
  :header(other, 0)
}

// Where it is after these bytes of a header. A restart point or an end mark is a bad one.
fn after_header(other: Settings, bytes: [u8]) -> Place {
  found = frame.read_header(bytes, other.block_size()) catch _ { return :anywhere }
  (header, _) = found else return :header(other, bytes.size)
  :body(other, header.body_size + if other.has_checksums { frame.checksum_size } else { 0 })
}
