// A fast compressor for a steady flow of repetitive text. It sends no match addresses, since both
// ends guess the same earlier position from the last few bytes.

pub module

import ./codec/compressor
import ./codec/decompressor
import ./codec/frame
import ./codec/settings

pub type Compressor = compressor.Compressor
pub type Decompressor = decompressor.Decompressor

pub type Settings = settings.Settings
pub type ContextSize = settings.ContextSize
pub type TableBits = settings.TableBits
pub type HistoryBits = settings.HistoryBits
pub type BlockSize = settings.BlockSize

pub type Damaged = frame.Damaged
pub type OutOfStep = frame.OutOfStep
