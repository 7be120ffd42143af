// Why the two scanners together do what the plain reading does.

part of scanner

// The bytes of each piece that's audio.
spec fn runs_in(input: [u8], pieces: [labels.Piece]) -> [List<u8>] {
  first = pieces.first() else return []
  if first.size() > input.size { return [] }
  later = runs_in(input[first.size()..], pieces[1..])
  if first is :audio(size) { [input[..size]] + later } else { later }
}

spec fn are_true_of(by_run: [Shortcut], runs: [List<u8>]) -> Bool {
  by_run.size == runs.size and every k in 0..runs.size { by_run[k].is_true_of(runs[k]) }
}

proof fn runs_grow(input: [u8], pieces: [labels.Piece], piece: labels.Piece) {
  spec start = labels.size_of(pieces)

  require start + piece.size() <= input.size

  claim runs_in(input, pieces + [piece])
    == runs_in(input, pieces)
      + if piece is :audio(size) { [input[start..start + size]] } else { [] }

  if pieces.first() is some(first) { runs_grow(input[first.size()..], pieces[1..], piece) }
}
