// Short streams and their parts, as the format's version 3 gives them for the default settings.
// Other files' tests build their input from these.
import codec

pub const opening = from_hex("47430304020c0a1001")
pub const one = from_hex("066f6e659cda2bec")
pub const point_3 = from_hex("01 47430304020c0a1001 0300000000000000 78fe965b")
pub const two = from_hex("0674776faf421c8c")
pub const six = from_hex("067369788b9ec104")
pub const point_9 = from_hex("01 47430304020c0a1001 0900000000000000 ec00d58b")
pub const ten = from_hex("0674656ed27f768a")
pub const end_mark = from_hex("0072b41f60")

// The parts start at 0, 9, 17, 39, 47, 55, 77 and 85, and there are 90 bytes in all.
pub const whole = concat([opening, one, point_3, two, six, point_9, ten, end_mark])

// Each bit in `whole` of the first restart point and the frame after it, but for their first bytes.
pub fn each_inner_bit() -> Int {
  if each(false, true) { each(8 * 18..8 * 39) } else { each(8 * 40..8 * 47) }
}

// The whole stream for "one" and "two" with no restart point, with checksums and without.
pub const checked_stream =
  from_hex("47430304020c0a1001 066f6e659cda2bec 0674776f4a6ae9bb 00bf8f5f78")

pub const unchecked_stream = from_hex("47430304020c0a1000 066f6e65 0674776f 00")

pub fn from_hex(text: Str) -> List<u8> {
  codec.from_hex(text.replace(" ", "")) else panic("not hex")
}
