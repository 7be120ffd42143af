// FORMAT.md and NOTES.md, written for the prover. It reads a whole recording in the plainest way,
// and the program's claims say that it gets the same answer. None of this is in the built program.
//
// It shares only the library's CRC-32 with the program, so that one slip can't change both.

import crc

// All that a user is told.
pub spec data Account { ledger: Ledger = Ledger {}, notices: List<Notice> = [] }

pub spec data Notice { offset: Int, kind: Kind, size: Int }

pub spec type Kind =
  | starts_mid_frame
  | ends_mid_frame
  | ends_mid_label
  | no_valid_frame
  | label_missing
  | starts_unlabeled

pub spec fn account_of(recording: [u8]) -> Account {
  entries_of(recording).with_start_checked(recording.size)
}

pub spec fn Account.with_start_checked(self, recording_size: Int) -> Account {
  size = @ledger.first_label_offset else recording_size
  if size <= 66_065 { return self }
  Account { ..self, notices: @notices + [Notice { offset: 0, kind: :starts_unlabeled, size }] }
}

// It lifts out the labels, divides the audio that remains, and then enters both in order.
pub spec fn entries_of(recording: [u8]) -> Account {
  layers = separate(recording, 0, none)
  Reading {}.follow(layers.marks, divide(layers.audio, false)).finish(layers.cut_off)
}

// A valid block, or with no title, the place where one is missing.
pub spec data Mark { offset: Int, size: Int, title: List<u8>? }

pub spec data Layers { audio: List<u8> = [], marks: List<Mark> = [], cut_off: Notice? = none }

// Lifts the blocks out of the bytes, which begin at that offset in the recording. `due_in` is how
// many come before the next block, or none during a search.
pub spec fn separate(bytes: [u8], offset: Int, due_in: Int?) -> Layers {
  decreases (bytes.size, Int(due_in is not none))
  claim if result.cut_off is some(notice) { notice.kind is :ends_mid_label }

  if bytes.size == 0 { return Layers {} }
  if (due_in is none or due_in == 0) and block(bytes) is some(found) {
    rest = separate(bytes[found.size..], offset + found.size, found.interval)
    return Layers {
      ..rest,
      marks: [Mark { offset, size: found.size, title: found.title }] + rest.marks,
    }
  }

  if is_cut_label(bytes, due_in) {
    return Layers { cut_off: Notice { offset, kind: :ends_mid_label, size: bytes.size } }
  }

  if due_in == 0 {
    rest = separate(bytes, offset, none)
    return Layers { ..rest, marks: [Mark { offset, size: 0, title: none }] + rest.marks }
  }

  rest = separate(bytes[1..], offset + 1, if due_in is some(left) { left - 1 } else { none })
  Layers { ..rest, audio: [bytes[0]] + rest.audio }
}

pub spec data Block { size: Int, interval: Int, title: List<u8> }

// The valid block that the bytes begin with.
pub spec fn block(bytes: [u8]) -> Block? {
  claim if result is some(found) { 11 <= found.size <= bytes.size }

  if bytes.size < 7 or bytes[..4] != "LABL" { return none }
  interval = Int(bytes[4]) * 256 + bytes[5]
  end = 7 + Int(bytes[6])
  if interval == 0 or bytes.size < end + 4 { return none }
  if big_endian(bytes[end..end + 4]) != crc.crc32(0, bytes[..end]) { return none }
  Block { size: end + 4, interval, title: bytes[7..end] }
}

// Whether these bytes, which are the recording's last, are a block that its end cut short.
pub spec fn is_cut_label(bytes: [u8], due_in: Int?) -> Bool {
  (due_in == 0 or (due_in is none and bytes.size >= 4))
    and is_unfinished_block(bytes)
    and every at in 1..bytes.size { block(bytes[at..]) is none and header(bytes[at..]) is none }
}

pub spec fn is_unfinished_block(bytes: [u8]) -> Bool {
  (every at in 0..min(bytes.size, 4) { bytes[at] == "LABL"[at] })
    and (bytes.size < 7 or bytes.size < 11 + Int(bytes[6]))
}

pub spec data Frame { size: Int, ticks: Int }

pub spec type Part = frame(Frame) | skipped_byte | cut_off(Int)

// Divides the audio into valid frames, the bytes between them, and a last frame that's cut short.
pub spec fn divide(audio: [u8], is_in_sync: Bool) -> [Part] {
  decreases audio.size

  if audio.size == 0 { return [] }
  if frame(audio, is_in_sync) is some(first) {
    return [Part.frame(first)] + divide(audio[first.size..], true)
  }

  if is_in_sync and (audio.size < 6 or header(audio) is not none) { return [:cut_off(audio.size)] }
  [Part.skipped_byte] + divide(audio[1..], false)
}

// The valid frame that the audio begins with. Out of sync, it needs the next header too.
pub spec fn frame(audio: [u8], is_in_sync: Bool) -> Frame? {
  claim if result is some(found) { 6 <= found.size <= audio.size }

  announced = try header(audio)
  if announced.size > audio.size { return none }
  if is_in_sync or header(audio[announced.size..]) is not none { announced } else { none }
}

// The frame that's announced, if the audio begins with a valid header.
pub spec fn header(audio: [u8]) -> Frame? {
  claim if result is some(found) { 6 <= found.size <= 8192 }

  if audio.size < 6 or audio[0] != 0xFF or audio[1] != 0xA5 { return none }
  size = Int(audio[3]) * 256 + audio[4]
  if size < 6 or size > 8192 or audio[5] != crc8(audio[2], audio[3], audio[4]) { return none }
  Frame { size, ticks: try duration(audio[2]) }
}

const rates = [8000, 11025, 12000, 16000, 22050, 24000, 32000, 44100, 48000, 88200, 96000]
const sample_counts = [120, 240, 384, 480, 576, 960, 1024, 1152, 2048]

// These are ordinary functions so that the build can check the header tables against them.
pub fn duration(codes: u8) -> Int? {
  (try sample_counts.get(codes % 16)) * 14_112_000 / (try rates.get(codes / 16))
}

pub fn crc8(first: u8, second: u8, third: u8) -> u8 {
  remainder(remainder(remainder(first) ^ second) ^ third)
}

fn remainder(byte: u8) -> u8 {
  var rest = byte
  for _ in 0..8 {
    rest = if rest < 0x80 { rest <<% 1 } else { (rest <<% 1) ^ 0x07 }
  }

  rest
}

// `gap` is the notice for the bytes that have been skipped since the last frame. `doubted` is the
// frames since a gap under a label, which are entered once it's known whether the next is in place.
pub spec data Reading {
  account: Account = Account {},
  offset: Int = 0,
  gap: Notice? = none,
  has_frame: Bool = false,
  has_label: Bool = false,
  doubted: Airtime? = none,
}

// Takes the marks and the parts in the order in which they begin in the recording. So a mark that
// lies inside a frame comes after it.
pub spec fn Reading.follow(self, marks: [Mark], parts: [Part]) -> Reading {
  decreases marks.size + parts.size

  if marks.first() is some(mark) and mark.offset <= @offset {
    return @with_mark(mark).follow(marks[1..], parts)
  }

  part = parts.first() else return self
  @with_part(part).follow(marks, parts[1..])
}

pub spec fn Reading.with_mark(self, mark: Mark) -> Reading {
  passed = @moved(mark.size)
  if mark.title is some(title) {
    confirmed = Reading { ..passed.without_doubt(), has_label: true }
    return confirmed.with_ledger(confirmed.account.ledger.with_label(title, mark.offset))
  }

  passed.without_label().telling(Notice { offset: mark.offset, kind: :label_missing, size: 0 })
}

// The label is lost first, so the doubted frames are nobody's.
pub spec fn Reading.without_label(self) -> Reading {
  Reading { ..@with_ledger(@account.ledger.without_label()), has_label: false }.without_doubt()
}

pub spec fn Reading.without_doubt(self) -> Reading {
  held = @doubted else return self
  Reading { ..@with_airtime(held), doubted: none }
}

pub spec fn Reading.with_part(self, part: Part) -> Reading {
  match part {
    :frame(found) => @with_frames(Airtime { frames: 1, ticks: found.ticks }).moved(found.size)
    :skipped_byte => @with_gap(1).moved(1)
    :cut_off(size) => @telling(Notice { offset: @offset, kind: :ends_mid_frame, size }).moved(size)
  }
}

pub spec fn Reading.with_frames(self, airtime: Airtime) -> Reading {
  resumed = Reading { ..@without_gap(true), has_frame: true }
  if @doubted is some(held) { return Reading { ..resumed, doubted: held.plus(airtime) } }
  if @gap is not none and @has_frame and @has_label {
    return Reading { ..resumed, doubted: airtime }
  }

  resumed.with_airtime(airtime)
}

pub spec fn Reading.with_airtime(self, airtime: Airtime) -> Reading {
  @with_ledger(@account.ledger.with_frames(airtime))
}

pub spec fn Reading.with_gap(self, size: Int) -> Reading {
  gap = @gap else Notice { offset: @offset, kind: :no_valid_frame, size: 0 }
  Reading { ..self, gap: Notice { ..gap, size: gap.size + size } }
}

pub spec fn Reading.without_gap(self, is_before_frame: Bool) -> Reading {
  gap = @gap else return self
  is_lead_in = is_before_frame and not @has_frame and gap.size <= 8456
  Reading { ..self, gap: none }.telling(
    if is_lead_in { Notice { ..gap, kind: :starts_mid_frame } } else { gap }
  )
}

pub spec fn Reading.finish(self, cut_off: Notice?) -> Account {
  opaque

  ended = @without_label().without_gap(false)
  if cut_off is some(notice) { ended.telling(notice).account } else { ended.account }
}

pub spec fn Reading.moved(self, size: Int) -> Reading { Reading { ..self, offset: @offset + size } }

pub spec fn Reading.with_ledger(self, ledger: Ledger) -> Reading {
  Reading { ..self, account: Account { ..@account, ledger } }
}

pub spec fn Reading.telling(self, notice: Notice) -> Reading {
  Reading { ..self, account: Account { ..@account, notices: @account.notices + [notice] } }
}

pub spec data Airtime { frames: Int = 0, ticks: Int = 0 }

pub spec fn Airtime.plus(self, other: Airtime) -> Airtime {
  Airtime { frames: @frames + other.frames, ticks: @ticks + other.ticks }
}

pub spec data Play { title: List<u8>, label_offset: Int, start: Int, airtime: Airtime }

pub spec data Ledger {
  plays: List<Play> = [],
  unattributed: Airtime = Airtime {},
  total: Airtime = Airtime {},
  title: List<u8> = [],    // The last label that could be read.
  label_offset: Int = 0,   // Where the label changed to that.
  has_play: Bool = false,  // Whether a frame has been credited since then.
  is_label_lost: Bool = false,
  first_label_offset: Int? = none,
}

pub spec fn Ledger.with_label(self, title: [u8], offset: Int) -> Ledger {
  opaque

  first = @first_label_offset else offset
  heard = Ledger { ..self, is_label_lost: false, first_label_offset: first }
  if title == @title { return heard }
  Ledger { ..heard, title, label_offset: offset, has_play: false }
}

pub spec fn Ledger.without_label(self) -> Ledger { Ledger { ..self, is_label_lost: true } }

pub spec fn Ledger.with_frames(self, airtime: Airtime) -> Ledger {
  opaque

  total = @total.plus(airtime)
  if @is_label_lost or @title.is_empty() {
    return Ledger { ..self, total, unattributed: @unattributed.plus(airtime) }
  }

  if @has_play and @plays.last() is some(last) {
    longer = Play { ..last, airtime: last.airtime.plus(airtime) }
    return Ledger { ..self, total, plays: @plays[..@plays.size - 1] + [longer] }
  }

  play = Play { title: @title, label_offset: @label_offset, start: @total.ticks, airtime }
  Ledger { ..self, total, plays: @plays + [play], has_play: true }
}

// The bytes that are still to come. Unlike a List, `every later: Later` has no limit on their size.
pub spec data Later { bytes: List<u8> }
