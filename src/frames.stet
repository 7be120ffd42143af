// The inner scanner. It takes the audio with its labels removed, in runs of any size, and divides
// it into valid frames and the bytes between them.

import ./frame_header { Header, header_size, marker, parse }
import ./hopping { Chain }
import ./shortcuts { Shortcut }

// The pieces cover the audio exactly, in order.
pub type Piece =
  | frame(Header)
  | chain(Chain)   // One or more valid frames, all in the same run.
  | junk(Size)     // Bytes where no valid frame begins. A long stretch may come in several pieces.
  | cut_off(Size)  // The start of a frame that the end of the audio cut short.

// What some audio begins with, or how many bytes it would take to tell.
type Verdict = found(Piece) | needs(Size)

// Decides which headers to trust. It starts out of sync, since a recording may begin mid-frame.
type Sync { is_locked: Bool = false }

inline fn Sync.next(edit self, audio: [u8], is_end: Bool) -> Verdict {
  require audio.size > 0

  // A frame is counted exactly when it's valid.
  claim (result is :found(:frame(_))) == begins_with_valid_frame(audio, old @is_locked)
  claim if result is :found(:frame(header)) { parse(audio) == header }

  // Only a valid frame gains sync, and any damage loses it.
  claim @is_locked == match result {
    :found(:frame(_)) => true
    :found(_) => false
    :needs(_) => old @is_locked
  }

  claim if result is :needs(size) { size > audio.size and not is_end }

  if audio.size < header_size { return @wait_for(header_size, audio, is_end) }
  header = parse(audio) else return @skip_junk(audio)
  needed = if @is_locked { header.size } else { header.size + header_size }
  if audio.size < needed { return @wait_for(needed, audio, is_end) }
  if not @is_locked and parse(audio[header.size..]) is none { return @skip_junk(audio) }
  @is_locked = true
  :found(:frame(header))
}

spec fn begins_with_valid_frame(audio: [u8], is_in_sync: Bool) -> Bool {
  header = parse(audio) else return false
  header.size <= audio.size and (is_in_sync or parse(audio[header.size..]) is not none)
}

fn Sync.wait_for(edit self, needed: Size, audio: [u8], is_end: Bool) -> Verdict {
  require audio.size > 0

  if not is_end { return :needs(needed) }

  // An unconfirmed header may be false, and have real frames inside the span that it claims.
  if not @is_locked { return @skip_junk(audio) }
  @is_locked = false
  :found(:cut_off(audio.size))
}

// Skips to the next marker. If there's none, it leaves the last byte, which may be half of one.
fn Sync.skip_junk(edit self, audio: [u8]) -> Verdict {
  require audio.size > 0

  @is_locked = false
  :found(
    :junk(if audio[1..].find_bytes(marker) is some(at) { 1 + at } else { max(audio.size - 1, 1) })
  )
}

pub fn Piece.size(self) -> Size {
  match self {
    :frame(header) => header.size
    :chain(chain) => chain.size
    :junk(size) | :cut_off(size) => size
  }
}

// Junk is joined to the junk before it, so that a run of false markers doesn't fill the list.
inline fn add(edit pieces: List<Piece>, piece: Piece) {
  if piece is :junk(size) and pieces.last() is some(:junk(earlier)) {
    pieces[pieces.size - 1] = :junk(earlier + size)
  } else {
    pieces.push(piece)
  }
}

pub type Scanner {
  sync: Sync = Sync {},
  open_frame: OpenFrame? = none,
  held: List<u8> = [],  // The end of the earlier runs, which was too short to judge.
  needed: Size = 0,     // The size that `held` has to reach before it's worth another look.
}

// A frame whose header came in sync. It's valid if the rest arrives, so its bytes needn't be kept.
type OpenFrame { header: Header, missing: Size }

// The bytes are less than a whole frame.
fn OpenFrame.of(start: [u8]) -> OpenFrame? {
  header = try parse(start)
  OpenFrame { header, missing: header.size - start.size }
}

pub fn Scanner.new() -> Scanner { Scanner {} }

// Adds each piece that this run settles.
pub fn Scanner.feed(edit self, run: [u8], shortcut: Shortcut, edit pieces: List<Piece>) {
  var at = @resume(run, edit pieces)
  while at < run.size {
    if @sync.is_locked {
      chain = hopping.hop(run[at..], if at == shortcut.start { shortcut.chain } else { Chain {} })
      if chain.frames > 0 { add(edit pieces, :chain(chain)) }
      at += chain.size
      @open_frame = OpenFrame.of(run[at..])
      if at == run.size or @open_frame is not none { return }
    }

    match @sync.next(run[at..], false) {
      :found(piece) => {
        add(edit pieces, piece)
        at += piece.size()
      }
      :needs(needed) => {
        @held.extend(run[at..])
        @needed = needed
        return
      }
    }
  }
}

// Adds the remaining pieces, once there's no more audio.
pub fn Scanner.finish(edit self, edit pieces: List<Piece>) {
  if @open_frame.take() is some(frame) {
    add(edit pieces, :cut_off(frame.header.size - frame.missing))
  }

  @scan_held(true, edit pieces)
}

// Goes on with what the earlier runs left unsettled, and returns how much of this run that took.
inline fn Scanner.resume(edit self, run: [u8], edit pieces: List<Piece>) -> Size {
  var at: Size = 0
  while not @held.is_empty() and at < run.size {
    // Out of sync, each false header would ask for a little more, so take everything at once.
    end = if @sync.is_locked { min(at + @needed - @held.size, run.size) } else { run.size }
    @held.extend(run[at..end])
    at = end
    if @held.size >= @needed { @scan_held(false, edit pieces) }
  }

  frame = @open_frame.take() else return at
  end = at + frame.missing
  if end > run.size {
    @open_frame = OpenFrame { ..frame, missing: end - run.size }
    return run.size
  }

  add(edit pieces, :frame(frame.header))
  end
}

// These frames are passed on singly, since labels may have come between them.
fn Scanner.scan_held(edit self, is_end: Bool, edit pieces: List<Piece>) {
  var used: Size = 0
  @needed = 0
  while used < @held.size {
    match @sync.next(@held[used..], is_end) {
      :found(piece) => {
        add(edit pieces, piece)
        used += piece.size()
      }
      :needs(needed) => {
        if @sync.is_locked { @open_frame = OpenFrame.of(@held[used..]) }
        if @open_frame is none { @needed = needed } else { used = @held.size }
        break
      }
    }
  }

  @held.remove_range(0, used)
}
