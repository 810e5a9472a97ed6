#!/bin/sh
# Checks that a separate program can add the package and be released under each `must` line that
# README.md allows. An importer proves less of the package than the gate does, and only this
# shows that it's enough.
set -eu

package=$(cd "$(dirname "$0")/.." && pwd)
work=$(mktemp -d)
trap 'rm -rf "$work"' EXIT

stet new "$work/importer" tool empty
cd "$work/importer"
stet add "$package" local/guessconfirm

# Takes the program's `must` line, and a claim for the function that makes the calls.
release_with() {
  cat > src/main.stet <<END
$1

import local/guessconfirm { Compressor, Decompressor, RecoveringDecompressor, Settings }

fn make_calls(
  edit sender: Compressor,
  edit ordinary: Decompressor,
  edit recovering: RecoveringDecompressor,
  bytes: [u8],
) {
  $2

  sender.compress(bytes, _ => {})
  sender.restart(_ => {})
  sender.finish(_ => {})
  ordinary.decompress(bytes, _ => {})
  recovering.decompress(bytes, _ => {})
}

fn main() {
  var sender = Compressor(Settings {}), ordinary = Decompressor(Settings {})
  var recovering = RecoveringDecompressor(Settings {})
  make_calls(edit sender, edit ordinary, edit recovering, Settings {}.to_bytes())
}
END

  stet release
}

release_with "must terminate" ""
release_with "must only panic explicitly" "claim never panics"
