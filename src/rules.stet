// The rules in NOTES.md, proved of the plain reading for every recording. The program gets the same
// account, so they hold of it too. They would also show up a slip in the plain reading itself.

part proofs/rules

import ./plain { Account, Airtime, Layers, Mark, Notice, Part, Play, Reading, account_of }

spec fn layers_of(recording: [u8]) -> Layers { plain.separate(recording, 0, none) }

spec fn parts_of(recording: [u8]) -> [Part] { plain.divide(layers_of(recording).audio, false) }

// Rule 1. Credited and unattributed time add up exactly to the duration of all valid frames.
pub proof fn time_adds_up(recording: [u8]) {
  spec ledger = account_of(recording).ledger
  claim credited(ledger.plays).plus(ledger.unattributed) == ledger.total
  claim ledger.total == airtime_in(parts_of(recording))

  follow_adds_up(Reading {}, layers_of(recording).marks, parts_of(recording))
}

spec fn credited(plays: [Play]) -> Airtime {
  Airtime {
    frames: plays.sum(play => play.airtime.frames),
    ticks: plays.sum(play => play.airtime.ticks),
  }
}

spec fn airtime_in(parts: [Part]) -> Airtime {
  Airtime {
    frames: parts.count(part => part is :frame(_)),
    ticks: parts.sum(part => ticks_of(part)),
  }
}

spec fn ticks_of(part: Part) -> Int {
  if part is :frame(frame) { frame.ticks } else { 0 }
}

// Rule 2. A repeated label never starts a new play: each takes a change of title of its own.
pub proof fn repeats_start_no_play(recording: [u8], title: [u8]) {
  claim account_of(recording).ledger.plays.count(play => play.title == title)
    <= changes_to(title, layers_of(recording).marks, [])

  follow_starts_few_plays(Reading {}, layers_of(recording).marks, parts_of(recording), title)
}

// A missing label is no change.
spec fn changes_to(title: [u8], marks: [Mark], earlier: [u8]) -> Int {
  claim result >= 0

  mark = marks.first() else return 0
  now = mark.title else earlier
  Int(now == title and earlier != title) + changes_to(title, marks[1..], now)
}

// No track is credited unless the station sent its title, in a valid block where the play says.
pub proof fn plays_were_announced(recording: [u8]) {
  claim every play in account_of(recording).ledger.plays {
    play.title.size > 0 and is_announced(recording, play.label_offset, play.title)
  }

  marks_were_announced(recording, 0, none)
  follow_keeps_to_marks(recording, Reading {}, layers_of(recording).marks, parts_of(recording))
}

spec fn is_announced(recording: [u8], offset: Int, title: [u8]) -> Bool {
  0 <= offset <= recording.size and plain.block(recording[offset..])?.title == title
}

// Rules 3 and 6. Each frame has its own header. At the start or after a skipped byte, there's a
// frame exactly when the next header is where that one predicts, so damage never stops the count.
pub proof fn trust_takes_two_headers(audio: [u8], index: Int) {
  spec parts = plain.divide(audio, false)
  spec start = size_of(parts[..index])

  require 0 <= index < parts.size

  claim 0 <= start < audio.size
    and is_right_at(audio[start..], parts[index], index == 0 or parts[index - 1] is not :frame(_))

  part_is_right(audio, false, index)
}

spec fn is_right_at(audio: [u8], part: Part, is_after_damage: Bool) -> Bool {
  is_confirmed = plain.header(audio) is some(first)
    and first.size <= audio.size
    and plain.header(audio[first.size..]) is not none
  if part is :frame(frame) {
    plain.header(audio) == frame and (is_confirmed or not is_after_damage)
  } else {
    not is_confirmed
  }
}

spec fn size_of(parts: [Part]) -> Int { parts.sum(part => size_of_part(part)) }

spec fn size_of_part(part: Part) -> Int {
  match part {
    :frame(frame) => frame.size
    :skipped_byte => 1
    :cut_off(size) => size
  }
}

// Rule 4. A track's plays hold the frames that began under its title, and no others. A gap between
// two frames may hide a change of track, so the frames from there to the next label are left out
// unless that's where it's due.
pub proof fn tracks_get_their_own_frames(recording: [u8], title: [u8]) {
  require title.size > 0
  claim credited_to(title, account_of(recording).ledger.plays)
    == airtime_under(title, layers_of(recording).marks, parts_of(recording), 0, none, Trail {})

  parts_cover(layers_of(recording).audio, false)
  marks_are_reached(recording, 0, none)
  follow_credits(Reading {}, layers_of(recording).marks, parts_of(recording), title, none, Trail {})
}

spec fn credited_to(title: [u8], plays: [Play]) -> Airtime {
  Airtime {
    frames: plays.sum(play => if play.title == title { play.airtime.frames } else { 0 }),
    ticks: plays.sum(play => if play.title == title { play.airtime.ticks } else { 0 }),
  }
}

// `marks_left` is how many marks were still to come when the frames last resumed after a gap.
spec data Trail { has_frame: Bool = false, is_in_gap: Bool = false, marks_left: Int? = none }

spec fn Trail.after(self, part: Part, marks_left: Int) -> Trail {
  match part {
    :frame(_) if @has_frame and @is_in_gap => Trail { has_frame: true, marks_left }
    :frame(_) => Trail { has_frame: true, marks_left: @marks_left }
    :skipped_byte => Trail { ..self, is_in_gap: true }
    :cut_off(_) => self
  }
}

// The parts begin at that byte of the audio.
spec fn airtime_under(
  title: [u8],
  marks: [Mark],
  parts: [Part],
  at: Int,
  earlier: List<u8>?,
  trail: Trail,
) -> Airtime {
  part = parts.first() else return Airtime {}
  ahead = marks_after(at, marks)
  now = trail.after(part, ahead.size)
  later = airtime_under(title, marks, parts[1..], at + size_of_part(part), earlier, now)
  is_unconfirmed = now.marks_left == ahead.size and ahead.first()?.title is none
  if part is :frame(frame) and title_at(at, marks, earlier) == title and not is_unconfirmed {
    later.plus(Airtime { frames: 1, ticks: frame.ticks })
  } else {
    later
  }
}

// The title of the last mark before that byte of the audio, which each block moves further on.
spec fn title_at(at: Int, marks: [Mark], earlier: List<u8>?) -> List<u8>? {
  mark = marks.first() else return earlier
  if mark.offset > at { earlier } else { title_at(at + mark.size, marks[1..], mark.title) }
}

spec fn marks_after(at: Int, marks: [Mark]) -> [Mark] {
  mark = marks.first() else return []
  if mark.offset > at { marks } else { marks_after(at + mark.size, marks[1..]) }
}

// A block, and the audio that a station sends after it.
pub spec data Turn { block: List<u8>, audio: List<u8> }

// Rule 5. A label costs no audio, wherever it lands and whatever the audio holds.
pub proof fn labels_cost_no_audio(turns: [Turn]) {
  require are_sound(turns)
  claim layers_of(turns.flat_map(turn => turn.block + turn.audio)).audio
    == turns.flat_map(turn => turn.audio)

  turns_separate(turns, 0, none)
}

// Each block is valid, and its interval of audio follows. The last may stop short.
spec fn are_sound(turns: [Turn]) -> Bool {
  every at, turn in turns {
    plain.block(turn.block) is some(block)
      and block.size == turn.block.size
      and (turn.audio.size == block.interval
        or (turn.audio.size < block.interval and at == turns.size - 1))
  }
}

// Rule 6. Each byte is in a valid block or a valid frame, or else is counted in a notice.
pub proof fn no_byte_is_skipped_untold(recording: [u8]) {
  claim recording.size
    == size_of_marks(layers_of(recording).marks)
      + framed_size(parts_of(recording))
      + told_size(account_of(recording).notices)

  layers_cover(recording, 0, none)
  parts_cover(layers_of(recording).audio, false)
  follow_tells(Reading {}, layers_of(recording).marks, parts_of(recording))
}

spec fn size_of_marks(marks: [Mark]) -> Int { marks.sum(mark => mark.size) }

spec fn framed_size(parts: [Part]) -> Int {
  parts.sum(part => if part is :frame(frame) { frame.size } else { 0 })
}

// An unlabeled start isn't skipped.
spec fn told_size(notices: [Notice]) -> Int {
  notices.sum(notice => if notice.kind is :starts_unlabeled { 0 } else { notice.size })
}

// Rule 7. A recording with over 66,065 bytes before its first valid block is told so once, with
// their number, and no other recording is.
pub proof fn unlabeled_start_is_told(recording: [u8]) {
  spec size = size_before_block(recording)
  claim about_unlabeled_start(account_of(recording).notices)
    == if size > 66_065 { [Notice { offset: 0, kind: :starts_unlabeled, size }] } else { [] }

  parts_cover(layers_of(recording).audio, false)
  marks_are_reached(recording, 0, none)
  search_finds_first_block(recording, 0)
  follow_hears_first_label(Reading {}, layers_of(recording).marks, parts_of(recording))
}

// No stretch of a sound stream gets that notice, wherever it begins and ends.
pub proof fn sound_stretches_are_labeled(turns: [Turn], start: Int, end: Int) {
  spec stream = turns.flat_map(turn => turn.block + turn.audio)

  require are_sound(turns) and 0 <= start <= end <= stream.size

  claim about_unlabeled_start(account_of(stream[start..end]).notices).is_empty()

  block_comes_soon(turns, start, end)
  unlabeled_start_is_told(stream[start..end])
}

// That's all of the bytes if they hold no valid block.
spec fn size_before_block(bytes: [u8]) -> Int {
  claim 0 <= result <= bytes.size

  if bytes.is_empty() or plain.block(bytes) is not none { return 0 }
  1 + size_before_block(bytes[1..])
}

spec fn about_unlabeled_start(notices: [Notice]) -> [Notice] {
  notices.filter(notice => notice.kind is :starts_unlabeled)
}

// Rule 6 again. A cut label is the recording's last bytes, and no valid block or header begins in
// them.
pub proof fn cut_label_hides_nothing(recording: [u8]) {
  claim every notice in account_of(recording).notices {
    if notice.kind is :ends_mid_label { is_bare_end(recording, notice) }
  }

  cut_is_bare(recording, 0, none)
  follow_tells_of_no_cut(Reading {}, layers_of(recording).marks, parts_of(recording))
}

spec fn is_bare_end(recording: [u8], notice: Notice) -> Bool {
  0 <= notice.offset
    and notice.offset + notice.size == recording.size
    and every at in notice.offset..recording.size {
      plain.block(recording[at..]) is none and plain.header(recording[at..]) is none
    }
}
