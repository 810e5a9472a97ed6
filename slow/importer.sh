#!/bin/sh
# Checks that a separate program can add the package and be released under each `must` line that
# README.md promises. An importer proves less than the gate does, so the gate can't show this.
set -eu

package=$(cd "$(dirname "$0")/.." && pwd)
work=$(mktemp -d)
trap 'rm -rf "$work"' EXIT

# Takes the program's `must` line, and a line for the top of the function that makes the calls.
release_with() {
  rm -rf "$work/importer"
  stet new "$work/importer" tool empty > /dev/null
  cd "$work/importer"
  stet add "$package" local/guessconfirm
  cat > src/main.stet <<END
$1

import local/guessconfirm { Compressor, Decompressor, RecoveringDecompressor, Settings }

fn make_calls(
  edit sender: Compressor,
  edit ordinary: Decompressor,
  edit recovering: RecoveringDecompressor,
  bytes: [u8],
) {
  $2

  sender.compress(bytes, _ => {})
  sender.restart(_ => {})
  sender.finish(_ => {})
  ordinary.decompress(bytes, _ => {})
  recovering.decompress(bytes, _ => {})
}

fn main() {
  var sender = Compressor(Settings {}), ordinary = Decompressor(Settings {})
  var recovering = RecoveringDecompressor(Settings {})
  make_calls(edit sender, edit ordinary, edit recovering, Settings {}.to_bytes())
}
END
  stet release
  cd "$package"
}

release_with "must terminate" ""
release_with "must only panic explicitly" "claim never panics"
