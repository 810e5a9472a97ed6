// The laws about whole calls of the two ends. Those take a function of the caller's, so a law needs
// a caller whose own function is known. Nothing calls these, which are only here for their claims.
//
// The laws below say that no call allocates or hangs. The others have to see the ends' state, so
// they're in codec/proofs/laws/, and are imported here so that they're proved too:
//
//   round_trip.stet     what an ordinary receiver gives from an undamaged stream
//   recovery_laws.stet  the same for a recovering receiver, and where its gaps start on any input
//   refusal_laws.stet   how a sender carries on after its function has failed
import ./codec/proofs/laws/recovery_laws
import ./codec/proofs/laws/refusal_laws
import ./codec/proofs/laws/round_trip
import ./guessconfirm { Compressor, Decompressor, RecoveringDecompressor }

pub fn compress_and_drop(edit sender: Compressor, plain: [u8]) {
  claim never allocates
  claim terminates

  sender.compress(plain, _ => {})
}

pub fn restart_and_drop(edit sender: Compressor) {
  claim never allocates
  claim terminates

  sender.restart(_ => {})
}

pub fn finish_and_drop(edit sender: Compressor) {
  claim never allocates
  claim terminates

  sender.finish(_ => {})
}

pub fn restore_and_drop(edit receiver: Decompressor, input: [u8]) {
  claim never allocates
  claim terminates

  receiver.decompress(input, _ => {})
}

pub fn recover_and_drop(edit receiver: RecoveringDecompressor, input: [u8]) {
  claim never allocates
  claim terminates

  receiver.decompress(input, _ => {})
}
