// Why the frame scanner's pieces are the plain reading's, however the audio is cut into runs.
// Each thing that the scanner does has a lemma, which says that it keeps `leads_to` true.

part of frames

// The pieces so far, and the audio that's in hand after them and after any open frame's start.
spec data Progress { pieces: List<Piece>, is_locked: Bool, open_frame: OpenFrame?, audio: List<u8> }

spec fn Scanner.progress(self, pieces: [Piece], rest: [u8]) -> Progress {
  @progress_with(pieces, @held + rest)
}

spec fn Scanner.progress_with(self, pieces: [Piece], audio: [u8]) -> Progress {
  Progress { pieces, is_locked: @sync.is_locked, open_frame: @open_frame, audio }
}

spec fn Progress.fed(self, more: [u8]) -> Progress { Progress { ..self, audio: @audio + more } }

spec fn Progress.outlook(self, later: [u8]) -> [Part] {
  rest = @audio + later
  frame = @open_frame else return plain.divide(rest, @is_locked)
  if rest.size < frame.missing {
    return [:cut_off(frame.header.size - frame.missing + rest.size)]
  }

  [Part.frame(frame.header.plain())] + plain.divide(rest[frame.missing..], true)
}

spec fn Progress.unsettled(self) -> Int {
  @audio.size + if @open_frame is some(frame) { frame.header.size - frame.missing } else { 0 }
}

// The rest of the audio, and all the parts from where the pieces begin.
spec data Ending { audio: List<u8>, parts: List<Part> }

spec fn Progress.fits(self, ending: Ending) -> Bool {
  strip_all(@pieces, ending.parts) == @outlook(ending.audio)
}

spec fn leads_to(before: Progress, after: Progress, is_end: Bool) -> Bool {
  size_of(after.pieces) + after.unsettled() == size_of(before.pieces) + before.unsettled()
    and (before == after or keeps_endings(before, after, is_end))
}

spec fn keeps_endings(before: Progress, after: Progress, is_end: Bool) -> Bool {
  opaque

  every ending: Ending {
    if before.fits(ending) and (not is_end or ending.audio.is_empty()) { after.fits(ending) }
  }
}

proof fn outlook_follows(start: Progress, after: Progress, later: [u8], is_end: Bool) {
  require start.pieces.is_empty() and leads_to(start, after, is_end)
  require not is_end or later.is_empty()
  claim strip_all(after.pieces, start.outlook(later)) == after.outlook(later)

  still_fits(start, after, Ending { audio: later, parts: start.outlook(later) }, is_end)
}

proof fn still_fits(before: Progress, after: Progress, ending: Ending, is_end: Bool) {
  require leads_to(before, after, is_end)
  claim if before.fits(ending) and (not is_end or ending.audio.is_empty()) { after.fits(ending) }
}

proof fn goes_on_with_more(start: Progress, before: Progress, after: Progress, more: [u8]) {
  require leads_to(start, before.fed(more), false) and leads_to(before, after, false)
  claim leads_to(start, after.fed(more), false)

  prove every ending: Ending {
    if before.fed(more).fits(ending) { after.fed(more).fits(ending) }
  } by {
    still_fits(before, after, Ending { ..ending, audio: more + ending.audio }, false)
  }
}

// What Sync.next has seen when it settles a piece.
spec fn is_justified(piece: Piece, audio: [u8], is_locked: Bool, is_end: Bool) -> Bool {
  is_unfinished = audio.size < 6 or plain.header(audio) is not none
  0 < piece.size() <= audio.size and match piece {
    :frame(header) => plain.frame(audio, is_locked) == header.plain()
    :chain(_) => false
    :junk(size) => is_false_start(audio, is_locked, is_end) and has_no_marker(audio, size)
    :cut_off(size) => size == audio.size
      and is_end
      and is_locked
      and is_unfinished
      and plain.frame(audio, true) is none
  }
}

spec fn is_false_start(audio: [u8], is_locked: Bool, is_end: Bool) -> Bool {
  if is_end and not is_locked { return plain.frame(audio, false) is none }
  first = plain.header(audio) else return audio.size >= 6
  not is_locked and first.size + 6 <= audio.size and plain.header(audio[first.size..]) is none
}

// That is, after the first byte.
spec fn has_no_marker(audio: [u8], size: Int) -> Bool {
  every at in 1..size {
    at + 1 < audio.size and not (audio[at] == 0xFF and audio[at + 1] == 0xA5)
  }
}

proof fn piece_settles(
  start: Progress,
  before: Progress,
  piece: Piece,
  after: Progress,
  is_end: Bool,
) {
  require leads_to(start, before, is_end) and before.open_frame is none and after.open_frame is none
  require is_justified(piece, before.audio, before.is_locked, is_end)
  require are_alike(after.pieces, before.pieces + [piece])
  require after.audio == before.audio[piece.size()..] and after.is_locked == (piece is :frame(_))
  claim leads_to(start, after, is_end)

  prove every ending: Ending {
    if before.fits(ending) and (not is_end or ending.audio.is_empty()) { after.fits(ending) }
  } by {
    strips_last(after.pieces, before.pieces, piece, ending)
    comes_first(piece, before.audio, before.is_locked, is_end, ending.audio)
  }
}

proof fn comes_first(piece: Piece, audio: [u8], is_locked: Bool, is_end: Bool, later: [u8]) {
  require is_justified(piece, audio, is_locked, is_end) and (not is_end or later.is_empty())
  claim piece.strip(plain.divide(audio + later, is_locked))
    == plain.divide(audio[piece.size()..] + later, piece is :frame(_))

  header_stays(audio, later)
  if plain.header(audio) is some(first) and first.size <= audio.size {
    header_stays(audio[first.size..], later)
    prove (audio + later)[first.size..] == audio[first.size..] + later
  }

  if piece is :junk(size) { is_skipped(audio, 1, size, later) }
}

proof fn header_stays(audio: [u8], later: [u8]) {
  claim if audio.size >= 6 or later.is_empty() {
    plain.header(audio + later) == plain.header(audio)
  }
}

proof fn is_skipped(audio: [u8], at: Int, size: Int, later: [u8]) {
  require 1 <= at <= size <= audio.size and has_no_marker(audio, size)
  decreases size - at
  claim strip_skipped(plain.divide(audio[at..] + later, false), size - at)
    == plain.divide(audio[size..] + later, false)

  if at < size { is_skipped(audio, at + 1, size, later) }
}

proof fn chain_settles(start: Progress, before: Progress, chain: Chain, after: Progress) {
  require leads_to(start, before, false) and before.open_frame is none and after.open_frame is none
  require chain.begins(before.audio) and before.is_locked and after.is_locked
  require if chain.frames > 0 {
    are_alike(after.pieces, before.pieces + [:chain(chain)])
  } else {
    after.pieces == before.pieces
  }

  require after.audio == before.audio[chain.size..]
  claim leads_to(start, after, false)

  if chain.frames == 0 { return }
  prove every ending: Ending {
    if before.fits(ending) { after.fits(ending) }
  } by {
    strips_last(after.pieces, before.pieces, :chain(chain), ending)
    chain_comes_first(
      before.audio[..chain.size],
      chain.frames,
      chain.ticks,
      after.audio + ending.audio,
    )
  }
}

proof fn chain_comes_first(audio: [u8], frames: Int, ticks: Int, later: [u8]) {
  require hopping.is_chain(audio, frames, ticks)
  decreases audio.size
  claim strip_frames(plain.divide(audio + later, true), frames, ticks, audio.size)
    == plain.divide(later, true)

  if plain.frame(audio, true) is some(first) {
    chain_comes_first(audio[first.size..], frames - 1, ticks - first.ticks, later)
  }
}

spec fn Progress.opening(self, frame: OpenFrame) -> Progress {
  Progress { ..self, open_frame: frame, audio: [] }
}

proof fn frame_opens(start: Progress, before: Progress, frame: OpenFrame, is_end: Bool) {
  spec after = before.opening(frame)

  require leads_to(start, before, is_end) and before.open_frame is none and before.is_locked
  require plain.header(before.audio) == frame.header.plain()
  require frame.missing == frame.header.size - before.audio.size

  claim leads_to(start, after, is_end)

  prove every ending: Ending { before.outlook(ending.audio) == after.outlook(ending.audio) } by {
    header_stays(before.audio, ending.audio)
  }
}

proof fn frame_stays_open(start: Progress, before: Progress, after: Progress) {
  require leads_to(start, before, false)
    and after.pieces == before.pieces
    and after.audio.is_empty()
  require before.open_frame is some(was)
    and after.open_frame is some(frame)
    and frame.header == was.header
    and frame.missing == was.missing - before.audio.size
  claim leads_to(start, after, false)
}

proof fn frame_closes(start: Progress, before: Progress, after: Progress) {
  require leads_to(start, before, false) and after.open_frame is none and after.is_locked
  require before.open_frame is some(frame)
    and frame.missing <= before.audio.size
    and after.audio == before.audio[frame.missing..]
    and are_alike(after.pieces, before.pieces + [:frame(frame.header)])
  claim leads_to(start, after, false)

  if before.open_frame is some(frame) {
    prove every ending: Ending {
      if before.fits(ending) { after.fits(ending) }
    } by {
      strips_last(after.pieces, before.pieces, :frame(frame.header), ending)
    }
  }
}

proof fn frame_is_cut(before: Progress, piece: Piece, after: Progress) {
  require before.audio.is_empty() and after.audio.is_empty() and after.open_frame is none
  require before.open_frame is some(frame) and frame.missing > 0
  require piece is :cut_off(size) and size == before.unsettled()
  require are_alike(after.pieces, before.pieces + [piece])
  claim leads_to(before, after, true)
}

// They differ at most in how the junk is divided.
spec fn are_alike(some_pieces: [Piece], others: [Piece]) -> Bool {
  opaque

  claim if result { size_of(some_pieces) == size_of(others) }

  size_of(some_pieces) == size_of(others) and every ending: Ending {
    strip_all(some_pieces, ending.parts) == strip_all(others, ending.parts)
  }
}

proof fn strips_last(pieces: [Piece], earlier: [Piece], piece: Piece, ending: Ending) {
  require are_alike(pieces, earlier + [piece])
  claim if strip_all(earlier, ending.parts) is some(rest) {
    strip_all(pieces, ending.parts) == piece.strip(rest)
  }
}

proof fn junk_joins(earlier: [Piece], piece: Piece, pieces: [Piece]) {
  require earlier.last() is some(:junk(first))
    and piece is :junk(second)
    and pieces.last() is some(:junk(both))
    and both == first + second
    and pieces[..pieces.size - 1] == earlier[..earlier.size - 1]
  claim are_alike(pieces, earlier + [piece])

  prove every ending: Ending {
    strip_all(pieces, ending.parts) == strip_all(earlier + [piece], ending.parts)
  } by {
    if strip_all(earlier[..earlier.size - 1], ending.parts) is some(rest) {
      skips_add_up(rest, earlier[earlier.size - 1].size(), piece.size())
    }

    unfold strip_all(earlier + [piece], ending.parts) 2
  }

  unfold are_alike(pieces, earlier + [piece])
}

proof fn skips_add_up(parts: [Part], first: Int, second: Int) {
  require first >= 0 and second >= 0
  claim strip_skipped(parts, first + second)
    == if strip_skipped(parts, first) is some(rest) { strip_skipped(rest, second) } else { none }

  if first > 0 and parts.size > 0 { skips_add_up(parts[1..], first - 1, second) }
}
