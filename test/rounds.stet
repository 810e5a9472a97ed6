// Runs the trial on a megabyte of machines reporting in turn. A history helps only once it holds a
// whole round, so nothing among the smaller settings leads a search toward it.
import guessconfirm { Compressor, Settings }

const sample_size = 1_000_000
const halved = Settings { long_table_bits: 11, short_table_bits: 9, history_bits: 15 }

// The number of machines, the allowance, the defaults as they fit it, and what those send.
const cases: List<(Int, Int, Settings, Int)> = [
  (1100, 120_000, Settings {}, 146_059),
  (1500, 120_000, Settings {}, 212_334),
  (600, 65_536, halved, 137_472),
  (800, 65_536, halved, 232_190),
]

fn main() {
  for (machine_count, allowance, defaults, default_size) in cases {
    round = List.filled_by(machine_count, machine => line_of(machine)).join("")
    sample = round.repeat(100).first_bytes(sample_size)
    if stream_size(defaults, sample) != default_size {
      panic("the sample or the format has changed")
    }

    size = stream_size(guessconfirm.choose_settings(sample, allowance), sample)
    Console.print("{machine_count} machines: {size} bytes, and {default_size} with no trial")
    if 100 * size > 101 * default_size { panic("the trial's choice is worse than no trial") }
  }
}

fn stream_size(settings: Settings, text: [u8]) -> Size {
  var sender = Compressor(settings), wire = List<u8>()
  sender.compress(text, bytes => wire.extend(bytes))
  sender.finish(bytes => wire.extend(bytes))
  wire.size
}

fn line_of(machine: Int) -> Text {
  address = short_md5("{machine}")[..6].map(byte => Int(byte).hex(2)).join(":")
  "10.0.{machine / 256}.{machine % 256} {address} up\n"
}

// The MD5 of up to 55 bytes, as in RFC 1321.
fn short_md5(text: [u8]) -> List<u8> {
  block = concat([text, [0x80], List.filled(55 - text.size, u8(0)), u64(8 * text.size).le_bytes()])
  start: [u32; 4] = [0x67452301, 0xefcdab89, 0x98badcfe, 0x10325476]
  var state = start
  for step in 0..64 {
    [a, b, c, d] = state
    (mixed, word, shifts) = match step / 16 {
      0 => ((b & c) | (~b & d), step, [7, 12, 17, 22])
      1 => ((d & b) | (~d & c), 5 * step + 1, [5, 9, 14, 20])
      2 => (b ^ c ^ d, 3 * step + 5, [4, 11, 16, 23])
      else => (c ^ (b | ~d), 7 * step, [6, 10, 15, 21])
    }

    sine = (F64(step + 1).sin().abs() * F64(1 << 32)).floor().to_int() else panic("it's finite")
    sum = a +% mixed +% u32(sine) +% block.load_le32(4 * (word % 16))
    state = [d, b +% sum.rotate_left(shifts[step % 4]), b, c]
  }

  List.filled_by(4, at => start[at] +% state[at]).flat_map(word => word.le_bytes().list())
}
