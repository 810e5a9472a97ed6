import ./samples { Piece, bytes_of, status_text, tiny }

fn Guesser.tokens_for(edit self, block: [u8]) -> List<Token> {
  var tokens = List<Token>(), log: TokenLog = proof_only([])
  @scan(block, edit log, token => tokens.push(token))
  tokens
}

fn Guesser.bytes_for(edit self, tokens: [Token]) -> List<u8> {
  var taken = 0, log: TokenLog = proof_only([])
  size = @restore(edit log, () => {
    taken += 1
    tokens[taken - 1]
  })

  copy @latest(size)
}

// Whether two ends will make the same guesses from here on.
pub fn guessers_agree(receiver: Guesser, sender: Guesser) -> Bool {
  match (receiver, sender) {
    (:narrow(ours), :narrow(theirs)) => ours.agrees_with(theirs)
    (:wide(ours), :wide(theirs)) => ours.agrees_with(theirs)
    else => false
  }
}

fn Window.agrees_with(self, other: Window<P>) -> Bool {
  @long == other.long and @short == other.short and @history[..@size] == other.history[..other.size]
}

fn expect_round_trip(text: [u8]) {
  var sender = Guesser(tiny), receiver = Guesser(tiny)
  for block in text.chunks(tiny.block_size()) {
    expect receiver.bytes_for(sender.tokens_for(block)) == block
    expect guessers_agree(receiver, sender)
  }
}

test "a guess falls back from the long context to the short one, and then to a literal" {
  var guesser = Guesser(Settings { long_context: 3, short_context: 1 })
  _ = guesser.tokens_for("ab=one;cd=two;")
  _ = guesser.tokens_for("ab=")
  expect guesser.tokens_for("one") == [:guessed(:long, 3), :end]

  // "cd=" last led to "two", but "=" last led to "one".
  _ = guesser.tokens_for("cd=")
  expect guesser.tokens_for("one!") == [:guessed(:short, 3), :literal('!'), :end]
}

test "contexts that collide cost a match, and nothing else" {
  // Neither of the guesses for "ab" survives if other contexts have taken every slot.
  crowd = List.filled_by(128, i => u8(128 + i))
  for (bits, has_match) in [(6, false), (16, true)] {
    settings = Settings { ..tiny, long_table_bits: bits, short_table_bits: bits }
    text = concat(["abcdefgh", crowd, crowd.reversed()[..100], "abcdefgh"])
    var sender = Guesser(settings), receiver = Guesser(settings)
    tokens = sender.tokens_for(text)
    expect tokens.has(:guessed(:short, 7)) == has_match
    expect receiver.bytes_for(tokens) == text
  }
}

test "restoring undoes scanning" (pieces: List<Piece>) { expect_round_trip(bytes_of(pieces)) }

test "both ends agree while the history slides" { expect_round_trip(status_text(200)) }

test "a match may overlap itself, at every distance around a stride" {
  expect_round_trip(List.filled_by(each(1..=stride + 2), i => u8(i + 1)).repeat(40))
}

test "a long run is split into the longest matches" {
  var guesser = Guesser(Settings {})
  expect guesser.tokens_for(List.filled(2 * max_match + 1, u8(0)))
    == [:guessed(:long, max_match), :guessed(:long, max_match), :literal(0), :end]
}

test "tokens that overfill a block are refused" {
  var guesser = Guesser(tiny)
  extra = each(Token.literal(1), Token.guessed(:short, 2))
  expect guesser.bytes_for([:guessed(:long, tiny.block_size()), extra, :end]) fails Overlong {}
}
