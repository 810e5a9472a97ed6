// This file is only here for its claims, which are about whole calls of the two ends. Those take a
// function of the caller's, so the claims need a caller whose own function is known. The round
// trip's claim is in codec/round_trip.stet, where it can see both ends' state.
import ./codec/recovery_laws
import ./codec/refusal_laws
import ./codec/round_trip
import ./guessconfirm { Compressor, Decompressor, RecoveringDecompressor }

pub fn compress_and_drop(edit sender: Compressor, plain: [u8]) {
  claim never allocates
  claim terminates

  sender.compress(plain, _ => {})
}

pub fn restart_and_drop(edit sender: Compressor) {
  claim never allocates
  claim terminates

  sender.restart(_ => {})
}

pub fn finish_and_drop(edit sender: Compressor) {
  claim never allocates
  claim terminates

  sender.finish(_ => {})
}

pub fn restore_and_drop(edit receiver: Decompressor, input: [u8]) {
  claim never allocates
  claim terminates

  receiver.decompress(input, _ => {})
}

pub fn recover_and_drop(edit receiver: RecoveringDecompressor, input: [u8]) {
  claim never allocates
  claim terminates

  receiver.decompress(input, _ => {})
}
