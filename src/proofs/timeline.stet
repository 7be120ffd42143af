// Why the timeline's events add up to what the plain reading enters, one mark or part at a time.

part of scanner

// The timeline keeps no totals, so its claims are about any account that came before its events.
spec fn Timeline.added_to(self, account: Account) -> Account {
  so_far = entered(account, @events)
  if @airtime.frames <= 0 { return so_far }
  Account { ..so_far, ledger: so_far.ledger.with_frames(@airtime.plain()) }
}

spec fn Timeline.reading(self, account: Account) -> Reading {
  Reading {
    account: @added_to(account),
    offset: @offset,
    gap: if @gap is some(gap) {
      plain.Notice { offset: gap.offset, kind: :no_valid_frame, size: gap.size }
    } else {
      none
    },
    has_frame: @has_frame,
    has_label: @has_label,
    doubted: if @doubted is some(held) { held.plain() } else { none },
  }
}

spec fn Timeline.waiting(self) -> [labels.Mark] { @marks.items().map(mark => mark.exact()) }

spec fn Mark.exact(self) -> labels.Mark {
  label: labels.Label = match @label {
    :title(title) => :title(title)
    :repeat => :repeat
    :missing => :missing
  }

  labels.Mark { offset: @offset, size: @size, label }
}

// Where its offset would be if it passed all the marks that wait.
spec fn Timeline.end(self) -> Int { @offset + size_of_marks(@waiting()) }

spec fn size_of_marks(marks: [labels.Mark]) -> Int {
  claim result >= 0

  if marks.first() is some(mark) { max(mark.size, 0) + size_of_marks(marks[1..]) } else { 0 }
}

// How much more audio it takes to make them all due.
spec fn Timeline.lag(self) -> Int { lag_of(@waiting(), @offset) }

spec fn lag_of(marks: [labels.Mark], offset: Int) -> Int {
  claim result >= 0

  mark = marks.first() else return 0
  max(mark.offset - offset, lag_of(marks[1..], offset + max(mark.size, 0)))
}

spec fn has_moved(before: Timeline, size: Int, after: Timeline) -> Bool {
  after.end() == before.end() + size and after.lag() == max(before.lag() - size, 0)
}

proof fn lag_shrinks(marks: [labels.Mark], offset: Int, later: Int) {
  about lag_of(marks, offset), lag_of(marks, later)
  claim if later >= offset {
    lag_of(marks, later) == max(lag_of(marks, offset) - (later - offset), 0)
  }

  if marks.first() is some(mark) {
    lag_shrinks(marks[1..], offset + max(mark.size, 0), later + max(mark.size, 0))
  }
}

proof fn mark_waits(marks: [labels.Mark], offset: Int, mark: labels.Mark) {
  require mark.size >= 0
  claim size_of_marks(marks + [mark]) == size_of_marks(marks) + mark.size
  claim lag_of(marks + [mark], offset)
    == max(lag_of(marks, offset), mark.offset - offset - size_of_marks(marks))

  if marks.first() is some(first) { mark_waits(marks[1..], offset + max(first.size, 0), mark) }
}

// This is Reading.follow, for marks among which the repeats are known.
spec fn follow(reading: Reading, marks: [labels.Mark], parts: [Part]) -> Reading {
  decreases marks.size + parts.size

  if is_due(marks, reading.offset) {
    return follow(with_mark(reading, marks[0]), marks[1..], parts)
  }

  part = parts.first() else return reading
  follow(reading.with_part(part), marks, parts[1..])
}

spec fn is_due(marks: [labels.Mark], offset: Int) -> Bool {
  marks.size > 0 and marks[0].offset <= offset
}

spec fn with_mark(reading: Reading, mark: labels.Mark) -> Reading {
  match mark.label {
    :title(title) => reading.with_mark(plain.Mark { offset: mark.offset, size: mark.size, title })
    :repeat => reading.moved(mark.size).without_doubt()
    :missing => reading.with_mark(plain.Mark { offset: mark.offset, size: mark.size, title: none })
  }
}

// The ledger never hears of a repeat, and this is why it needn't: that title is on already.
proof fn repeats_change_nothing(
  reading: Reading,
  marks: [labels.Mark],
  in_full: [plain.Mark],
  parts: [Part],
  title: List<u8>?,
) {
  spec ledger = reading.account.ledger

  require labels.abbreviates(marks, in_full, title)
  require title is none
    or (title == ledger.title and not ledger.is_label_lost and reading.has_label)
  require title is none or ledger.first_label_offset is not none
  decreases marks.size + parts.size

  claim follow(reading, marks, parts) == reading.follow(in_full, parts)

  if is_due(marks, reading.offset) {
    repeats_change_nothing(
      reading.with_mark(in_full[0]),
      marks[1..],
      in_full[1..],
      parts,
      in_full[0].title,
    )
    return
  }

  if parts.size > 0 {
    repeats_change_nothing(reading.with_part(parts[0]), marks, in_full, parts[1..], title)
  }
}

// What came before a timeline's events, and the marks and the parts that it hasn't been given yet.
spec data Setting { account: Account, marks: List<labels.Mark>, parts: List<Part> }

spec fn Timeline.outlook(self, setting: Setting) -> Reading {
  follow(@reading(setting.account), @waiting() + setting.marks, setting.parts)
}

spec fn has_same_outlook(before: Timeline, after: Timeline) -> Bool {
  every setting: Setting { after.outlook(setting) == before.outlook(setting) }
}

proof fn same_outlook_there(setting: Setting, before: Timeline, after: Timeline) {
  require has_same_outlook(before, after)
  claim after.outlook(setting) == before.outlook(setting)
}

// Adding the pieces did just what the parts that they stand for would have.
spec fn follows(before: Timeline, pieces: [frames.Piece], after: Timeline) -> Bool {
  opaque

  every setting: Setting { follows_in(setting, before, pieces, after) }
}

spec fn follows_in(
  setting: Setting,
  before: Timeline,
  pieces: [frames.Piece],
  after: Timeline,
) -> Bool {
  if frames.strip_all(pieces, setting.parts) is some(parts)
      and not is_due(setting.marks, after.end() - 1) {
    after.outlook(Setting { ..setting, parts }) == before.outlook(setting)
  }
}

proof fn follows_there(
  setting: Setting,
  before: Timeline,
  pieces: [frames.Piece],
  after: Timeline,
) {
  require follows(before, pieces, after)
  claim follows_in(setting, before, pieces, after)
}

proof fn follows_one_more(
  start: Timeline,
  pieces: [frames.Piece],
  before: Timeline,
  piece: frames.Piece,
  after: Timeline,
) {
  require follows(start, pieces, before)
    and follows(before, [piece], after)
    and before.end() <= after.end()
  claim follows(start, pieces + [piece], after)
}

proof fn chain_is_no_earlier(pieces: [frames.Piece], at: Int) {
  require 0 <= at < pieces.size
  claim if pieces[at] is :chain(_) {
    frames.first_chain(pieces) is some(first) and first <= frames.size_of(pieces[..at])
  }

  if at < pieces.size - 1 { chain_is_no_earlier(pieces[..pieces.size - 1], at) }
}

proof fn follows_mark(before: Timeline, after: Timeline) {
  require is_due(before.waiting(), before.offset) and after.waiting() == before.waiting()[1..]
  require every account: Account {
    after.reading(account) == with_mark(before.reading(account), before.waiting()[0])
  }

  claim has_same_outlook(before, after)
}

spec fn with_piece(reading: Reading, piece: frames.Piece) -> Reading {
  match piece {
    :frame(header) => reading.with_part(:frame(header.plain()))
    :chain(chain) => reading.with_frames(plain.Airtime { frames: chain.frames, ticks: chain.ticks })
      .moved(chain.size)
    :junk(size) => reading.with_gap(size).moved(size)
    :cut_off(size) => reading.with_part(:cut_off(size))
  }
}

proof fn follows_piece(before: Timeline, ready: Timeline, piece: frames.Piece, after: Timeline) {
  require has_same_outlook(before, ready) and not is_due(ready.waiting(), ready.offset)
  require piece is not :chain(_) or ready.lag() == 0
  require after.waiting() == ready.waiting() and after.offset == ready.offset + piece.size()
  require every account: Account {
    after.reading(account) == with_piece(ready.reading(account), piece)
  }

  claim follows(before, [piece], after)

  prove every setting: Setting { follows_in(setting, before, [piece], after) } by {
    piece_does_as_its_parts(
      ready.reading(setting.account),
      ready.waiting() + setting.marks,
      setting.parts,
      piece,
    )
  }
}

proof fn piece_does_as_its_parts(
  reading: Reading,
  marks: [labels.Mark],
  parts: [Part],
  piece: frames.Piece,
) {
  spec last = reading.offset + if piece is :chain(chain) { chain.size - 1 } else { 0 }
  claim if piece.strip(parts) is some(rest) {
    piece.size() > 0
      and (is_due(marks, last)
        or follow(reading, marks, parts) == follow(with_piece(reading, piece), marks, rest))
  }

  if piece is :chain(chain) {
    chain_does_as_its_frames(
      reading,
      marks,
      parts,
      plain.Airtime { frames: chain.frames, ticks: chain.ticks },
      chain.size,
    )
  }

  if piece is :junk(size) { junk_does_as_its_bytes(reading, marks, parts, size) }
}

proof fn chain_does_as_its_frames(
  reading: Reading,
  marks: [labels.Mark],
  parts: [Part],
  airtime: plain.Airtime,
  size: Int,
) {
  require airtime.frames > 0
  decreases parts.size
  claim if frames.strip_frames(parts, airtime.frames, airtime.ticks, size) is some(rest) {
    size > 0
      and (is_due(marks, reading.offset + size - 1)
        or follow(reading, marks, parts)
          == follow(reading.with_frames(airtime).moved(size), marks, rest))
  }

  if parts.first() is some(:frame(first)) and airtime.frames > 1 {
    others = plain.Airtime { frames: airtime.frames - 1, ticks: airtime.ticks - first.ticks }
    next = reading.with_part(parts[0])
    chain_does_as_its_frames(next, marks, parts[1..], others, size - first.size)
  }
}

// Once a gap is open, it doesn't matter whether a mark comes before its later bytes or after them.
proof fn junk_does_as_its_bytes(reading: Reading, marks: [labels.Mark], parts: [Part], size: Int) {
  require size > 0
  decreases marks.size + parts.size
  claim if frames.strip_skipped(parts, size) is some(rest)
      and (reading.gap is not none or not is_due(marks, reading.offset)) {
    follow(reading, marks, parts) == follow(reading.with_gap(size).moved(size), marks, rest)
  }

  if is_due(marks, reading.offset) {
    junk_does_as_its_bytes(with_mark(reading, marks[0]), marks[1..], parts, size)

    return
  }

  if size > 1 and parts.size > 0 {
    junk_does_as_its_bytes(reading.with_gap(1).moved(1), marks, parts[1..], size - 1)
  }
}
