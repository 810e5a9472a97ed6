// A fast compressor for a steady flow of repetitive text. It sends no match addresses, since both
// ends guess the same earlier position from the last few bytes.

pub module

import ./codec/settings

pub type BlockSize = settings.BlockSize

pub type HistoryBits = settings.HistoryBits

pub type TableBits = settings.TableBits

pub type ContextSize = settings.ContextSize

pub type Settings = settings.Settings
