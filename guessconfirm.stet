// A fast compressor for a steady flow of repetitive text. It sends no match addresses, since both
// ends guess the same earlier position from the last few bytes.

pub module

// No input can make a call panic, whether it's a damaged stream or anything else.
must not panic

import ./codec/compressor
import ./codec/decompressor
import ./codec/frame
import ./codec/recovery
import ./codec/settings
import ./codec/trial

// The two ends of one stream. Both are made from the same Settings.
pub type Compressor = compressor.Compressor
pub type Decompressor = decompressor.Decompressor

// A receiver that goes on from the next restart point after a loss, and what it delivers.
pub type RecoveringDecompressor = recovery.RecoveringDecompressor
pub type Recovered = recovery.Recovered
pub type Gap = recovery.Gap

// How many bytes of text `Compressor.restarting` lets go between restart points.
pub type RestartInterval = compressor.RestartInterval

// Context lengths and table sizes, from `choose_settings` or written by hand.
pub type Settings = settings.Settings
pub type ContextSize = settings.ContextSize
pub type TableBits = settings.TableBits
pub type HistoryBits = settings.HistoryBits
pub type BlockSize = settings.BlockSize

// What the calls can fail with.
pub type Damaged = frame.Damaged
pub type OutOfStep = frame.OutOfStep
pub type NeedsChecksums = frame.NeedsChecksums
pub type AllowanceTooSmall = trial.AllowanceTooSmall

// Tries context lengths and table sizes on a sample of the flow, and returns settings that compress
// it well. `allowance` is how many bytes of memory each end may keep.
pub fn choose_settings(sample: [u8], allowance: Int) -> Settings fails AllowanceTooSmall {
  claim if succeeds { result.memory_needed() <= allowance }

  // It gives up only if no settings at all would fit.
  claim fails == (allowance < 14_080)
  claim if fails {
    every other: Settings { other.memory_needed() > allowance }
  }

  claim terminates

  trial.choose_settings(sample, allowance)
}
