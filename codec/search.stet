// Looks for a sound restart point in the input of a receiver that has lost its place.
import ./frame { restart_point_size }

// No restart point starts with a zero, so none is found before all of it has been taken.
pub type Search { pub readonly latest: [u8; restart_point_size] = [0; restart_point_size] }

// It begins with the bytes that the receiver had taken for something else, since a restart point
// may have begun among them.
pub fn Search.new(refused: [u8]) -> Search {
  var search = Search {}
  for byte in refused.last_items(restart_point_size) { search.take_byte(byte) }
  search
}

// Takes the input as far as the end of its first sound restart point, or else all of it. Returns
// how many bytes it took.
pub fn Search.scan(edit self, input: [u8]) -> Size {
  for at, byte in input {
    @take_byte(byte)
    if @found() is not none { return at + 1 }
  }

  input.size
}

// The count in the latest bytes, if they're a sound restart point for any settings.
pub fn Search.found(self) -> u64? { frame.count_in(@latest) }

fn Search.take_byte(edit self, byte: u8) {
  @latest.copy_items(1, 0, restart_point_size - 1)
  @latest[restart_point_size - 1] = byte
}
