// The inner scanner. It takes the audio with its labels removed, in runs of any size, and divides
// it into valid frames and the bytes between them.

part proofs/frames

import ./frame_header { Header, header_size, marker, parse }
import ./hopping { Chain }
import ./plain { Later, Part }
import ./shortcuts { Shortcut }
import ./sums

// The pieces cover the audio exactly, in order.
pub type Piece =
  | frame(Header)
  | chain(SomeFrames)   // One or more valid frames, all in the same run.
  | junk(SomeBytes)     // Bytes where no valid frame begins. The next piece may be more of them.
  | cut_off(SomeBytes)  // The start of a frame that the end of the audio cut short.

pub type SomeFrames = Chain where it.frames > 0
pub type SomeBytes = Size where it > 0

// The parts after this piece, or none if they don't begin with just what it stands for.
pub spec fn Piece.strip(self, parts: [Part]) -> [Part]? {
  match self {
    :frame(header) => strip_frames(parts, 1, header.ticks, header.size)
    :chain(chain) => strip_frames(parts, chain.frames, chain.ticks, chain.size)
    :junk(size) => strip_skipped(parts, size)
    :cut_off(size) => if parts.first() == Part.cut_off(size) { parts[1..] } else { none }
  }
}

pub spec fn strip_frames(parts: [Part], frames: Int, ticks: Int, size: Int) -> [Part]? {
  if frames <= 0 {
    return if ticks == 0 and size == 0 { parts } else { none }
  }

  some(:frame(first)) = parts.first() else return none
  if first.size <= 0 { return none }
  strip_frames(parts[1..], frames - 1, ticks - first.ticks, size - first.size)
}

pub spec fn strip_skipped(parts: [Part], size: Int) -> [Part]? {
  if size <= 0 { return parts }
  if parts.first() is some(:skipped_byte) { strip_skipped(parts[1..], size - 1) } else { none }
}

pub spec fn strip_all(pieces: [Piece], parts: [Part]) -> [Part]? {
  last = pieces.last() else return parts
  last.strip(try strip_all(pieces[..pieces.size - 1], parts))
}

pub spec fn size_of(pieces: [Piece]) -> Int { pieces.sum(piece => piece.size()) }

// How many bytes come before the first chain.
pub spec fn first_chain(pieces: [Piece]) -> Int? {
  claim if result is some(at) { at <= size_of(pieces) }

  last = pieces.last() else return none
  earlier = pieces[..pieces.size - 1]
  if last is :chain(_) and first_chain(earlier) is none {
    size_of(earlier)
  } else {
    first_chain(earlier)
  }
}

// What some audio begins with, or how many bytes it would take to tell.
type Verdict = found(Piece) | needs(Size)

// Decides which headers to trust. It starts out of sync, since a recording may begin mid-frame.
type Sync { is_locked: Bool = false }

inline fn Sync.next(edit self, audio: [u8], is_end: Bool) -> Verdict {
  require audio.size > 0

  // A frame is counted exactly when it's valid.
  claim (result is :found(:frame(_))) == (plain.frame(audio, old @is_locked) is not none)
  claim if result is :found(:frame(header)) { parse(audio) == header }

  // Only a valid frame gains sync, and any damage loses it.
  claim @is_locked == match result {
    :found(:frame(_)) => true
    :found(_) => false
    :needs(_) => old @is_locked
  }

  claim if result is :needs(size) { size > audio.size and not is_end }

  // No piece is settled while later audio could still change it.
  claim if result is :found(piece) { is_justified(piece, audio, old @is_locked, is_end) }

  if audio.size < header_size { return @wait_for(header_size, audio, is_end) }
  header = parse(audio) else return @skip_junk(audio)
  needed = if @is_locked { header.size } else { header.size + header_size }
  if audio.size < needed { return @wait_for(needed, audio, is_end) }
  if not @is_locked and parse(audio[header.size..]) is none { return @skip_junk(audio) }
  @is_locked = true
  :found(:frame(header))
}

fn Sync.wait_for(edit self, needed: Size, audio: [u8], is_end: Bool) -> Verdict {
  require audio.size > 0

  if not is_end { return :needs(needed) }

  // An unconfirmed header may be false, and have real frames inside the span that it claims.
  if not @is_locked { return @skip_junk(audio) }
  @is_locked = false
  :found(:cut_off(audio.size))
}

fn Sync.skip_junk(edit self, audio: [u8]) -> Verdict {
  require audio.size > 0

  @is_locked = false
  :found(:junk(distance_to_marker(audio)))
}

// If there's no marker after the first byte, it leaves the last, which may be half of one.
inline fn distance_to_marker(audio: [u8]) -> SomeBytes {
  require audio.size > 0
  claim result <= audio.size and has_no_marker(audio, result)

  prove every at in 1..audio.size - 1 {
    if audio[at] == 0xFF and audio[at + 1] == 0xA5 { appears_at(audio[1..], marker, at - 1) }
  }

  if audio[1..].find_bytes(marker) is some(at) { 1 + at } else { max(audio.size - 1, 1) }
}

pub fn Piece.size(self) -> Size {
  match self {
    :frame(header) => header.size
    :chain(chain) => chain.size
    :junk(size) | :cut_off(size) => size
  }
}

// Junk is joined to the junk before it, so that a run of false markers doesn't fill the list.
inline fn add(edit pieces: List<Piece>, piece: Piece) {
  claim size_of(pieces) == size_of(old pieces) + piece.size()
  claim first_chain(pieces) == first_chain(old pieces + [piece])
  claim are_alike(pieces, old pieces + [piece])

  spec before = pieces
  if piece is :junk(size) and pieces.last() is some(:junk(earlier)) {
    pieces[pieces.size - 1] = :junk(sums.of_sizes(earlier, size))
    proof junk_joins(before, piece, pieces)
  } else {
    pieces.push(piece)
  }
}

pub type Scanner {
  sync: Sync = Sync {},
  open_frame: OpenFrame? = none,
  held: List<u8> = [],  // The end of the earlier runs, which was too short to judge.
  needed: Size = 0,     // The size that `held` has to reach before it's worth another look.
}
  claim if @open_frame is some(frame) {
    @sync.is_locked and @held.is_empty() and 0 < frame.missing < frame.header.size
  }

// The parts that the plain reading has left, from the first byte that's in no piece yet.
pub spec fn Scanner.outlook(self, later: [u8]) -> [Part] { @progress([], []).outlook(later) }

// It holds no bytes that it could have judged.
pub spec fn Scanner.is_at_rest(self) -> Bool { @held.is_empty() or @held.size < @needed }

// How many bytes it has been fed that are in no piece yet.
pub spec fn Scanner.unsettled(self) -> Int {
  claim result >= 0

  @progress([], []).unsettled()
}

// A frame whose header came in sync. It's valid if the rest arrives, so its bytes needn't be kept.
type OpenFrame { header: Header, missing: Size }

fn OpenFrame.of(start: [u8]) -> OpenFrame? {
  proved require plain.frame(start, true) is none
  claim match result {
    some(frame) => plain.header(start) == frame.header.plain()
      and frame.missing == frame.header.size - start.size
    none => plain.header(start) is none
  }

  header = try parse(start)
  OpenFrame { header, missing: header.size - start.size }
}

pub fn Scanner.new() -> Scanner {
  claim every later: Later {
    result.outlook(later.bytes) == plain.divide(later.bytes, false)
  }

  claim result.unsettled() == 0 and result.is_at_rest()

  Scanner {}
}

// Adds each piece that this run settles.
pub fn Scanner.feed(edit self, run: [u8], shortcut: Shortcut, edit pieces: List<Piece>) {
  spec start = (old self).progress([], run)
  proved require shortcut.is_true_of(run) and pieces.is_empty() and @is_at_rest()
  claim @is_at_rest()

  // Whatever audio comes later, the pieces stand for exactly the plain reading's next parts.
  claim every later: Later {
    strip_all(pieces, (old self).outlook(run + later.bytes)) == @outlook(later.bytes)
  } by {
    outlook_follows(start, @progress(pieces, []), later.bytes, false)
  }

  // Each byte is in one piece or is still unsettled, and a chain has only this run's bytes.
  claim size_of(pieces) + @unsettled() == (old self).unsettled() + run.size
  claim if first_chain(pieces) is some(at) { at >= (old self).unsettled() }

  var at = @resume(run, edit pieces)
  while at < run.size {
    invariant at <= run.size and leads_to(start, @progress(pieces, run[at..]), false)
    invariant @is_at_rest()
    invariant at == run.size or (@held.is_empty() and @open_frame is none)
    invariant if first_chain(pieces) is some(first) { first >= (old self).unsettled() }

    if @sync.is_locked {
      spec before = @progress(pieces, run[at..])
      chain = hopping.hop(run[at..], if at == shortcut.start { shortcut.chain } else { Chain {} })
      if chain.frames > 0 { add(edit pieces, :chain(chain)) }
      at += chain.size
      spec hopped = @progress(pieces, run[at..])
      proof chain_settles(start, before, chain, hopped)
      @open_frame = OpenFrame.of(run[at..])
      proof if @open_frame is some(frame) { frame_opens(start, hopped, frame, false) }
      if at == run.size or @open_frame is not none { return }
    }

    spec before = @progress(pieces, run[at..])
    match @sync.next(run[at..], false) {
      :found(piece) => {
        add(edit pieces, piece)
        at += piece.size()
        proof piece_settles(start, before, piece, @progress(pieces, run[at..]), false)
      }
      :needs(needed) => {
        @held.extend(run[at..])
        @needed = needed
        return
      }
    }
  }
}

// Adds the remaining pieces, once there's no more audio.
pub fn Scanner.finish(edit self, edit pieces: List<Piece>) {
  spec start = (old self).progress([], [])
  proved require pieces.is_empty()

  // They stand for all that the plain reading has left, and cover every byte.
  claim strip_all(pieces, (old self).outlook([])) is some(rest) and rest.size == 0
  claim size_of(pieces) == (old self).unsettled() and first_chain(pieces) is none
  claim @unsettled() == 0

  if @open_frame.take() is some(frame) {
    add(edit pieces, :cut_off(frame.header.size - frame.missing))
    proof frame_is_cut(start, :cut_off(frame.header.size - frame.missing), @progress(pieces, []))
  }

  @scan_held(true, edit pieces)
  proof outlook_follows(start, @progress(pieces, []), [], true)
}

// Goes on with what the earlier runs left unsettled, and returns how much of this run that took.
inline fn Scanner.resume(edit self, run: [u8], edit pieces: List<Piece>) -> Size {
  spec start = (old self).progress(old pieces, run)
  proved require @is_at_rest()
  claim @is_at_rest()
  claim result <= run.size and leads_to(start, @progress(pieces, run[result..]), false)
  claim result == run.size or (@held.is_empty() and @open_frame is none)
  claim first_chain(pieces) == first_chain(old pieces)

  var at: Size = 0
  while not @held.is_empty() and at < run.size {
    invariant at <= run.size and leads_to(start, @progress(pieces, run[at..]), false)
    invariant first_chain(pieces) == first_chain(old pieces) and @is_at_rest()
    decreases run.size - at

    // Out of sync, each false header would ask for a little more, so take everything at once.
    end = if @sync.is_locked { min(at + @needed - @held.size, run.size) } else { run.size }
    @held.extend(run[at..end])
    at = end
    spec before = @progress(pieces, [])
    prove leads_to(start, before.fed(run[at..]), false)
    if @held.size >= @needed { @scan_held(false, edit pieces) }
    proof goes_on_with_more(start, before, @progress(pieces, []), run[at..])
  }

  spec before = @progress(pieces, run[at..])
  frame = @open_frame.take() else return at
  end = at + frame.missing
  if end > run.size {
    @open_frame = OpenFrame { ..frame, missing: end - run.size }
    proof frame_stays_open(start, before, @progress(pieces, []))
    return run.size
  }

  add(edit pieces, :frame(frame.header))
  proof frame_closes(start, before, @progress(pieces, run[end..]))
  end
}

// These frames are passed on singly, since labels may have come between them.
fn Scanner.scan_held(edit self, is_end: Bool, edit pieces: List<Piece>) {
  spec start = (old self).progress(old pieces, [])
  proved require @open_frame is none
  claim leads_to(start, @progress(pieces, []), is_end) and @is_at_rest()
  claim first_chain(pieces) == first_chain(old pieces)
  claim if is_end { @held.is_empty() and @open_frame is none }

  var used: Size = 0
  @needed = 0
  while used < @held.size {
    // The pieces so far are right, however the audio goes on.
    invariant leads_to(start, @progress_with(pieces, @held[used..]), is_end)

    spec before = @progress_with(pieces, @held[used..])
    match @sync.next(@held[used..], is_end) {
      :found(piece) => {
        add(edit pieces, piece)
        used += piece.size()
        proof piece_settles(start, before, piece, @progress_with(pieces, @held[used..]), is_end)
      }
      :needs(needed) => {
        if @sync.is_locked { @open_frame = OpenFrame.of(@held[used..]) }
        proof if @open_frame is some(frame) { frame_opens(start, before, frame, is_end) }
        if @open_frame is none { @needed = needed } else { used = @held.size }
        break
      }
    }
  }

  @held.remove_range(0, used)
}
