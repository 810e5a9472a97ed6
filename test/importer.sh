#!/bin/sh
# Checks that a separate program can add the package, say `must terminate` and be released. An
# importer proves less of the package than `stet prove` does here, so only this shows that.
#
# It may be given another `must` line, and a claim for the function that makes the calls.
set -eu

must_line=${1:-must terminate}
claim=${2:-}

package=$(cd "$(dirname "$0")/.." && pwd)
work=$(mktemp -d)
trap 'rm -rf "$work"' EXIT

stet new "$work/importer" tool empty
cd "$work/importer"
stet add "$package" local/guessconfirm
cat > src/main.stet <<END
$must_line

import local/guessconfirm { Compressor, Decompressor, RecoveringDecompressor, Settings }

fn make_calls(
  edit sender: Compressor,
  edit ordinary: Decompressor,
  edit recovering: RecoveringDecompressor,
  bytes: [u8],
) {
  $claim

  sender.compress(bytes, _ => {})
  sender.restart(_ => {})
  sender.finish(_ => {})
  ordinary.decompress(bytes, _ => {})
  recovering.decompress(bytes, _ => {})
}

fn main() {
  var sender = Compressor(Settings {}), ordinary = Decompressor(Settings {})
  var recovering = RecoveringDecompressor(Settings {})
  make_calls(edit sender, edit ordinary, edit recovering, Settings {}.to_bytes())
}
END

stet release
