// Each lemma follows one of the plain reading's recursions, from any point in it.

part of rules

spec fn is_due(marks: [Mark], reading: Reading) -> Bool {
  marks.size > 0 and marks[0].offset <= reading.offset
}

spec fn last_ledger(reading: Reading, marks: [Mark], parts: [Part]) -> plain.Ledger {
  reading.follow(marks, parts).without_label().account.ledger
}

spec fn doubted_in(reading: Reading) -> Airtime { reading.doubted else Airtime {} }

spec fn is_balanced(ledger: plain.Ledger) -> Bool {
  credited(ledger.plays).plus(ledger.unattributed) == ledger.total
}

proof fn follow_adds_up(reading: Reading, marks: [Mark], parts: [Part]) {
  spec ledger = last_ledger(reading, marks, parts)

  require is_balanced(reading.account.ledger)
  decreases marks.size + parts.size

  claim is_balanced(ledger)
  claim ledger.total
    == reading.account.ledger.total.plus(doubted_in(reading)).plus(airtime_in(parts))

  if is_due(marks, reading) {
    follow_adds_up(reading.with_mark(marks[0]), marks[1..], parts)
  }

  if parts.size > 0 {
    follow_adds_up(reading.with_part(parts[0]), marks, parts[1..])
  }
}

// It includes one that has been announced and has no frame yet.
spec fn plays_of(title: [u8], ledger: plain.Ledger) -> Int {
  is_on = ledger.has_play and ledger.plays.size > 0
  ledger.plays.count(play => play.title == title)
    + Int(title.size > 0 and ledger.title == title and not is_on)
}

proof fn follow_starts_few_plays(reading: Reading, marks: [Mark], parts: [Part], title: [u8]) {
  spec ledger = reading.account.ledger

  decreases marks.size + parts.size

  claim plays_of(title, last_ledger(reading, marks, parts))
    <= plays_of(title, ledger) + changes_to(title, marks, ledger.title)

  if is_due(marks, reading) {
    follow_starts_few_plays(reading.with_mark(marks[0]), marks[1..], parts, title)
  }

  if parts.size > 0 {
    follow_starts_few_plays(reading.with_part(parts[0]), marks, parts[1..], title)
  }
}

spec fn are_announced(recording: [u8], marks: [Mark]) -> Bool {
  every mark in marks {
    if mark.title is some(title) { is_announced(recording, mark.offset, title) }
  }
}

proof fn marks_were_announced(recording: [u8], offset: Int, due_in: Int?) {
  require 0 <= offset <= recording.size
  decreases (recording.size - offset, Int(due_in is not none))
  claim are_announced(recording, plain.separate(recording[offset..], offset, due_in).marks)

  if offset == recording.size { return }
  if plain.block(recording[offset..]) is some(block) {
    marks_were_announced(recording, offset + block.size, block.interval)
  }

  if due_in == 0 { marks_were_announced(recording, offset, none) }
  marks_were_announced(recording, offset + 1, if due_in is some(left) { left - 1 } else { none })
}

spec fn keeps_to(recording: [u8], ledger: plain.Ledger) -> Bool {
  (ledger.title.is_empty() or is_announced(recording, ledger.label_offset, ledger.title))
    and every play in ledger.plays {
      play.title.size > 0 and is_announced(recording, play.label_offset, play.title)
    }
}

proof fn follow_keeps_to_marks(recording: [u8], reading: Reading, marks: [Mark], parts: [Part]) {
  require keeps_to(recording, reading.account.ledger) and are_announced(recording, marks)
  decreases marks.size + parts.size
  claim keeps_to(recording, last_ledger(reading, marks, parts))

  if is_due(marks, reading) {
    follow_keeps_to_marks(recording, reading.with_mark(marks[0]), marks[1..], parts)
  }

  if parts.size > 0 {
    follow_keeps_to_marks(recording, reading.with_part(parts[0]), marks, parts[1..])
  }
}

proof fn part_is_right(audio: [u8], is_in_sync: Bool, index: Int) {
  spec parts = plain.divide(audio, is_in_sync)
  spec start = size_of(parts[..index])
  spec is_after_damage = if index == 0 { not is_in_sync } else { parts[index - 1] is not :frame(_) }

  require 0 <= index < parts.size
  decreases index

  claim 0 <= start < audio.size and is_right_at(audio[start..], parts[index], is_after_damage)

  if index > 0 {
    rest = audio[size_of_part(parts[0])..]
    prove parts[..index] == [parts[0]] + plain.divide(rest, parts[0] is :frame(_))[..index - 1]
    part_is_right(rest, parts[0] is :frame(_), index - 1)
  }
}

spec fn is_trail_of(reading: Reading, marks_left: Int, trail: Trail) -> Bool {
  trail.has_frame == reading.has_frame
    and trail.is_in_gap == (reading.gap is not none)
    and (trail.marks_left else marks_left) >= marks_left
    and (reading.doubted is not none) == (reading.has_label and trail.marks_left == marks_left)
}

proof fn follow_credits(
  reading: Reading,
  marks: [Mark],
  parts: [Part],
  title: [u8],
  earlier: List<u8>?,
  trail: Trail,
) {
  spec ledger = reading.account.ledger
  spec is_confirmed = earlier == title and marks.first()?.title is not none

  require title.size > 0 and every part in parts { size_of_part(part) >= 0 }
  require (earlier == title) == (ledger.title == title and not ledger.is_label_lost)
  require if ledger.has_play { ledger.plays.last()?.title == ledger.title }
  require reading.has_label == (earlier is not none) and is_trail_of(reading, marks.size, trail)
  require marks_after(reading.offset + size_of(parts), marks).is_empty()
  decreases marks.size + parts.size

  claim credited_to(title, last_ledger(reading, marks, parts).plays)
    == credited_to(title, ledger.plays)
      .plus(if is_confirmed { doubted_in(reading) } else { Airtime {} })
      .plus(airtime_under(title, marks, parts, reading.offset, earlier, trail))

  if is_due(marks, reading) {
    follow_credits(reading.with_mark(marks[0]), marks[1..], parts, title, marks[0].title, trail)
    mark_is_passed(title, marks, parts, reading.offset, earlier, trail)
    return
  }

  if parts.size > 0 {
    follow_credits(
      reading.with_part(parts[0]),
      marks,
      parts[1..],
      title,
      earlier,
      trail.after(parts[0], marks.size),
    )
  }
}

proof fn mark_is_passed(
  title: [u8],
  marks: [Mark],
  parts: [Part],
  at: Int,
  earlier: List<u8>?,
  trail: Trail,
) {
  require marks.size > 0
    and marks[0].offset <= at
    and every part in parts { size_of_part(part) >= 0 }
  claim airtime_under(title, marks, parts, at, earlier, trail)
    == airtime_under(title, marks[1..], parts, at + marks[0].size, marks[0].title, trail)

  if parts.size > 0 {
    now = trail.after(parts[0], marks_after(at, marks).size)
    mark_is_passed(title, marks, parts[1..], at + size_of_part(parts[0]), earlier, now)
  }
}

proof fn turns_separate(turns: [Turn], offset: Int, due_in: Int?) {
  require are_sound(turns) and (due_in is none or due_in == 0 or turns.is_empty())
  claim plain.separate(turns.flat_map(turn => turn.block + turn.audio), offset, due_in).audio
    == turns.flat_map(turn => turn.audio)

  if turns.first() is some(first) and plain.block(first.block) is some(block) {
    later = turns[1..].flat_map(turn => turn.block + turn.audio)
    prove turns.flat_map(turn => turn.block + turn.audio) == first.block + (first.audio + later)
    prove plain.block(first.block + (first.audio + later)) == block
    audio_passes(first.audio, later, offset + block.size, block.interval)
    turns_separate(
      turns[1..],
      offset + block.size + first.audio.size,
      block.interval - first.audio.size,
    )
  }
}

proof fn audio_passes(audio: [u8], later: [u8], offset: Int, due_in: Int) {
  require audio.size <= due_in
  claim plain.separate(audio + later, offset, due_in).audio
    == audio + plain.separate(later, offset + audio.size, due_in - audio.size).audio

  if audio.size > 0 { audio_passes(audio[1..], later, offset + 1, due_in - 1) }
}

// The audio reaches every mark, so a label that would confirm some frames is never left unread.
proof fn marks_are_reached(bytes: [u8], offset: Int, due_in: Int?) {
  spec layers = plain.separate(bytes, offset, due_in)

  decreases (bytes.size, Int(due_in is not none))

  claim marks_after(offset + layers.audio.size, layers.marks).is_empty()

  if bytes.size == 0 { return }
  if plain.block(bytes) is some(block) {
    marks_are_reached(bytes[block.size..], offset + block.size, block.interval)
  }

  if due_in == 0 { marks_are_reached(bytes, offset, none) }
  marks_are_reached(bytes[1..], offset + 1, if due_in is some(left) { left - 1 } else { none })
}

proof fn layers_cover(bytes: [u8], offset: Int, due_in: Int?) {
  spec layers = plain.separate(bytes, offset, due_in)

  decreases (bytes.size, Int(due_in is not none))

  claim bytes.size
    == size_of_marks(layers.marks) + layers.audio.size + (layers.cut_off?.size else 0)

  if bytes.size == 0 { return }
  if plain.block(bytes) is some(block) {
    layers_cover(bytes[block.size..], offset + block.size, block.interval)
  }

  if due_in == 0 { layers_cover(bytes, offset, none) }
  layers_cover(bytes[1..], offset + 1, if due_in is some(left) { left - 1 } else { none })
}

proof fn parts_cover(audio: [u8], is_in_sync: Bool) {
  decreases audio.size
  claim size_of(plain.divide(audio, is_in_sync)) == audio.size
  claim every part in plain.divide(audio, is_in_sync) { size_of_part(part) > 0 }

  if plain.frame(audio, is_in_sync) is some(frame) { parts_cover(audio[frame.size..], true) }
  if audio.size > 0 { parts_cover(audio[1..], false) }
}

spec fn skipped_size(reading: Reading) -> Int {
  told_size(reading.account.notices) + (reading.gap?.size else 0)
}

spec fn is_gap_as_opened(reading: Reading) -> Bool {
  if reading.gap is some(gap) { gap.kind is :no_valid_frame }
}

proof fn follow_tells(reading: Reading, marks: [Mark], parts: [Part]) {
  require is_gap_as_opened(reading)
  decreases marks.size + parts.size
  claim is_gap_as_opened(reading.follow(marks, parts))
  claim skipped_size(reading.follow(marks, parts))
    == skipped_size(reading) + size_of(parts) - framed_size(parts)

  if is_due(marks, reading) { follow_tells(reading.with_mark(marks[0]), marks[1..], parts) }
  if parts.size > 0 { follow_tells(reading.with_part(parts[0]), marks, parts[1..]) }
}

proof fn search_finds_first_block(bytes: [u8], offset: Int) {
  decreases bytes.size
  claim match plain.separate(bytes, offset, none).marks.first() {
    some(mark) => mark.title is not none and mark.offset == offset + size_before_block(bytes)
    none => size_before_block(bytes) == bytes.size
  }

  if plain.is_cut_label(bytes, none) {
    search_finds_nothing(bytes)
  } else if bytes.size > 0 {
    search_finds_first_block(bytes[1..], offset + 1)
  }
}

proof fn search_finds_nothing(bytes: [u8]) {
  require every at in 0..bytes.size { plain.block(bytes[at..]) is none }
  decreases bytes.size
  claim size_before_block(bytes) == bytes.size

  if bytes.size > 0 { search_finds_nothing(bytes[1..]) }
}

proof fn follow_hears_first_label(reading: Reading, marks: [Mark], parts: [Part]) {
  spec heard = reading.account.ledger.first_label_offset

  require every part in parts { size_of_part(part) >= 0 }
  require marks_after(reading.offset + size_of(parts), marks).is_empty()
  require heard is not none or marks.is_empty() or marks[0].title is not none
  require is_silent_on_start(reading)
  decreases marks.size + parts.size

  claim reading.follow(marks, parts).account.ledger.first_label_offset
    == (heard else marks.first()?.offset)
  claim is_silent_on_start(reading.follow(marks, parts))

  if is_due(marks, reading) {
    follow_hears_first_label(reading.with_mark(marks[0]), marks[1..], parts)
    return
  }

  if parts.size > 0 {
    follow_hears_first_label(reading.with_part(parts[0]), marks, parts[1..])
  }
}

spec fn is_silent_on_start(reading: Reading) -> Bool {
  about_unlabeled_start(reading.account.notices).is_empty() and is_gap_as_opened(reading)
}

proof fn block_comes_soon(turns: [Turn], start: Int, end: Int) {
  spec stream = turns.flat_map(turn => turn.block + turn.audio)

  require are_sound(turns) and 0 <= start <= end <= stream.size
  decreases turns.size

  claim size_before_block(stream[start..end]) <= 66_065

  if end - start <= 66_065 { return }
  first = turns[0].block + turns[0].audio
  later = turns[1..].flat_map(turn => turn.block + turn.audio)
  prove stream == first + later
  if start >= first.size {
    block_comes_soon(turns[1..], start - first.size, end - first.size)
  } else if start > 0 {
    // At least a byte of the first turn is gone, so there's room for the whole of the next block.
    prove first.size <= 266 + 65_535
    first_block_is_whole(turns[1..], end - first.size)
    search_stops_by(stream[start..end], first.size - start)
  }
}

proof fn first_block_is_whole(turns: [Turn], end: Int) {
  spec stream = turns.flat_map(turn => turn.block + turn.audio)

  require are_sound(turns) and 266 <= end <= stream.size

  claim plain.block(stream[..end]) is not none

  later = turns[1..].flat_map(turn => turn.block + turn.audio)
  prove stream == turns[0].block + (turns[0].audio + later)
}

proof fn search_stops_by(bytes: [u8], at: Int) {
  require 0 <= at <= bytes.size and plain.block(bytes[at..]) is not none
  decreases at
  claim size_before_block(bytes) <= at

  if at > 0 { search_stops_by(bytes[1..], at - 1) }
}

proof fn cut_is_bare(recording: [u8], offset: Int, due_in: Int?) {
  require 0 <= offset <= recording.size
  decreases (recording.size - offset, Int(due_in is not none))
  claim if plain.separate(recording[offset..], offset, due_in).cut_off is some(notice) {
    is_bare_end(recording, notice)
  }

  if offset == recording.size { return }
  if plain.block(recording[offset..]) is some(block) {
    cut_is_bare(recording, offset + block.size, block.interval)
  }

  if due_in == 0 { cut_is_bare(recording, offset, none) }
  cut_is_bare(recording, offset + 1, if due_in is some(left) { left - 1 } else { none })
}

spec fn is_silent_on_cut(reading: Reading) -> Bool {
  is_gap_as_opened(reading)
    and every notice in reading.account.notices { notice.kind is not :ends_mid_label }
}

proof fn follow_tells_of_no_cut(reading: Reading, marks: [Mark], parts: [Part]) {
  require is_silent_on_cut(reading)
  decreases marks.size + parts.size
  claim is_silent_on_cut(reading.follow(marks, parts))

  if is_due(marks, reading) {
    follow_tells_of_no_cut(reading.with_mark(marks[0]), marks[1..], parts)
  }

  if parts.size > 0 {
    follow_tells_of_no_cut(reading.with_part(parts[0]), marks, parts[1..])
  }
}
