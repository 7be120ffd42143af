// Why the label scanner's pieces are the plain reading's layers, however the input arrives.

part of labels

// These are as in the plain reading, except that a repeat is known for one.
pub spec data Layers { audio: List<u8> = [], marks: List<Mark> = [], cut_off: plain.Notice? = none }
pub spec data Mark { offset: Int, size: Int, label: Label }
pub spec type Label = title(List<u8>) | repeat | missing

// What the scanner would make of all the remaining bytes, which begin at that offset.
pub spec fn Scanner.outlook(self, bytes: [u8], offset: Int) -> Layers {
  separate(bytes, offset, @due_in(), @last_block)
}

spec fn Scanner.due_in(self) -> Int? {
  if @state is :due_in(left) { left } else { none }
}

spec fn separate(bytes: [u8], offset: Int, due_in: Int?, last_block: [u8]) -> Layers {
  decreases (bytes.size, Int(due_in is not none))
  claim result.is_from(offset)

  if bytes.size == 0 { return Layers {} }
  if (due_in is none or due_in == 0) and plain.block(bytes) is some(found) {
    label: Label = if bytes[..found.size] == last_block { :repeat } else { :title(found.title) }
    return separate(bytes[found.size..], offset + found.size, found.interval, bytes[..found.size])
      .behind_mark(Mark { offset, size: found.size, label })
  }

  if plain.is_cut_label(bytes, due_in) { return Layers {}.behind_cut(offset, bytes.size) }
  if due_in == 0 {
    return separate(bytes, offset, none, []).behind_mark(Mark { offset, size: 0, label: :missing })
  }

  separate(bytes[1..], offset + 1, counted_down(due_in, 1), last_block).behind_audio(bytes[..1])
}

spec fn counted_down(due_in: Int?, size: Int) -> Int? { (try due_in) - size }

spec fn Layers.behind_audio(self, run: [u8]) -> Layers { Layers { ..self, audio: run + @audio } }

pub spec fn Layers.behind_mark(self, mark: Mark) -> Layers {
  Layers { ..self, marks: [mark] + @marks }
}

spec fn Layers.behind_cut(self, offset: Int, size: Int) -> Layers {
  Layers { ..self, cut_off: @cut_off else plain.Notice { offset, kind: :ends_mid_label, size } }
}

// Puts a piece in front. The input begins with it, at that offset.
pub spec fn Layers.behind(self, piece: Piece, input: [u8], offset: Int) -> Layers {
  match piece {
    :audio(size) => @behind_audio(input[..min(size, input.size)])
    :label(block) => @behind_mark(Mark { offset, size: block.size, label: :title(block.title) })
    :repeat(size) => @behind_mark(Mark { offset, size, label: :repeat })
    :missing => @behind_mark(Mark { offset, size: 0, label: :missing })
    :cut_off(size) => @behind_cut(offset, size)
  }
}

// What Scanner.next has seen when it settles a piece, and how that leaves the scanner.
pub spec fn is_justified(
  before: Scanner,
  input: [u8],
  is_end: Bool,
  piece: Piece,
  after: Scanner,
) -> Bool {
  due_in = before.due_in()
  is_block = (due_in is none or due_in == 0)
    and plain.block(input) is some(found)
    and found.size == piece.size()
    and after.due_in() == found.interval
    and after.last_block == input[..found.size]
  is_false_start = plain.block(input) is none
    and if is_end {
      not plain.is_cut_label(input, due_in)
    } else {
      not plain.is_unfinished_block(input)
    }

  input.size > 0 and piece.size() <= input.size and match piece {
    :audio(size) => size > 0
      and after.due_in() == counted_down(due_in, size)
      and after.last_block == before.last_block
      and if due_in is some(left) {
        size <= left
      } else {
        is_false_start and has_no_marker(input, size)
      }
    :label(block) =>
      is_block and plain.block(input) == block.plain() and after.last_block != before.last_block
    :repeat(_) => is_block and after.last_block == before.last_block
    :missing => due_in == 0 and is_false_start and after.due_in() is none
    :cut_off(size) => is_end and size == input.size and plain.is_cut_label(input, due_in)
  }
}

// That is, after the first byte.
spec fn has_no_marker(input: [u8], size: Int) -> Bool {
  every at in 1..size { at + 4 <= input.size and input[at..at + 4] != "LABL" }
}

// Whatever comes later, the outlook begins with the piece, and goes on from the byte after it.
pub proof fn comes_first(
  before: Scanner,
  input: [u8],
  is_end: Bool,
  piece: Piece,
  after: Scanner,
  later: [u8],
  offset: Int,
) {
  require is_justified(before, input, is_end, piece, after) and (not is_end or later.is_empty())
  claim before.outlook(input + later, offset)
    == after.outlook(input[piece.size()..] + later, offset + piece.size())
      .behind(piece, input, offset)

  if piece is :audio(size) {
    is_audio(input + later, size, offset, before.due_in(), before.last_block)
  }
}

pub spec fn Layers.behind_all(self, pieces: [Piece], input: [u8], offset: Int) -> Layers {
  claim if @is_from(offset + size_of(pieces)) { result.is_from(offset) }

  first = pieces.first() else return self
  @behind_all(pieces[1..], input[min(first.size(), input.size)..], offset + first.size())
    .behind(first, input, offset)
}

pub spec fn Layers.is_from(self, offset: Int) -> Bool {
  @marks.is_empty() or @marks[0].offset >= offset
}

// Where some input begins, and the bytes after it.
pub spec data Place { offset: Int, later: List<u8> }

// The same as `comes_first` says, for several pieces.
pub spec fn come_first(
  before: Scanner,
  input: [u8],
  is_end: Bool,
  pieces: [Piece],
  after: Scanner,
) -> Bool {
  opaque

  every place: Place {
    if not is_end or place.later.is_empty() {
      come_first_at(place.offset, place.later, before, input, pieces, after)
    }
  }
}

pub spec fn come_first_at(
  offset: Int,
  later: [u8],
  before: Scanner,
  input: [u8],
  pieces: [Piece],
  after: Scanner,
) -> Bool {
  size = size_of(pieces)
  size <= input.size
    and before.outlook(input + later, offset)
      == after.outlook(input[size..] + later, offset + size).behind_all(pieces, input, offset)
}

pub proof fn come_first_in(
  place: Place,
  before: Scanner,
  input: [u8],
  is_end: Bool,
  pieces: [Piece],
  after: Scanner,
) {
  require come_first(before, input, is_end, pieces, after)
    and (not is_end or place.later.is_empty())
  claim come_first_at(place.offset, place.later, before, input, pieces, after)
}

pub proof fn none_come_first(scanner: Scanner, input: [u8], is_end: Bool) {
  claim come_first(scanner, input, is_end, [], scanner)
}

pub proof fn comes_next(
  start: Scanner,
  input: [u8],
  is_end: Bool,
  pieces: [Piece],
  before: Scanner,
  piece: Piece,
  after: Scanner,
) {
  spec size = size_of(pieces)

  require come_first(start, input, is_end, pieces, before) and size <= input.size
  require is_justified(before, input[size..], is_end, piece, after)

  claim come_first(start, input, is_end, pieces + [piece], after)

  prove every place: Place {
    if not is_end or place.later.is_empty() {
      come_first_at(place.offset, place.later, start, input, pieces + [piece], after)
    }
  } by {
    comes_first(before, input[size..], is_end, piece, after, place.later, place.offset + size)
    end = size + piece.size()
    goes_behind(
      after.outlook(input[end..] + place.later, place.offset + end),
      pieces,
      piece,
      input,
      place.offset,
    )
  }
}

proof fn goes_behind(later: Layers, pieces: [Piece], piece: Piece, input: [u8], offset: Int) {
  spec size = size_of(pieces)

  require size <= input.size

  claim later.behind_all(pieces + [piece], input, offset)
    == later.behind(piece, input[size..], offset + size).behind_all(pieces, input, offset)

  if pieces.first() is some(first) {
    goes_behind(later, pieces[1..], piece, input[first.size()..], offset + first.size())
  }
}

proof fn is_audio(bytes: [u8], size: Int, offset: Int, due_in: Int?, last_block: [u8]) {
  require 0 <= size <= bytes.size
  require if due_in is some(left) {
    size <= left
  } else {
    every at in 0..size {
      plain.block(bytes[at..]) is none and not plain.is_cut_label(bytes[at..], none)
    }
  }

  decreases size
  claim separate(bytes, offset, due_in, last_block)
    == separate(bytes[size..], offset + size, counted_down(due_in, size), last_block)
      .behind_audio(bytes[..size])

  if size > 0 { is_audio(bytes, size - 1, offset, due_in, last_block) }
}

// The marks are the plain ones, and each repeat has the title that's already on.
pub spec fn abbreviates(marks: [Mark], in_full: [plain.Mark], title: List<u8>?) -> Bool {
  mark = marks.first() else return in_full.is_empty()
  full = in_full.first() else return false
  mark.offset == full.offset
    and mark.size == full.size
    and match mark.label {
      :title(named) => full.title == named
      :repeat => title is not none and full.title == title
      :missing => full.title is none
    }
    and abbreviates(marks[1..], in_full[1..], full.title)
}

pub spec fn Layers.abbreviates(self, in_full: plain.Layers, title: List<u8>?) -> Bool {
  @audio == in_full.audio
    and @cut_off == in_full.cut_off
    and abbreviates(@marks, in_full.marks, title)
}

pub spec fn Scanner.is_searching(self) -> Bool { @state is :searching }

// Each piece either takes a byte or starts a search.
pub spec fn Scanner.steps_left(self, size: Int) -> Int { 2 * size + Int(not @is_searching()) }

pub proof fn outlook_is_plain(scanner: Scanner, bytes: [u8], offset: Int) {
  require scanner.is_searching()
  claim scanner.outlook(bytes, offset).abbreviates(plain.separate(bytes, offset, none), none)

  repeats_are_plain(bytes, offset, none, [])
}

proof fn repeats_are_plain(bytes: [u8], offset: Int, due_in: Int?, last_block: [u8]) {
  decreases (bytes.size, Int(due_in is not none))
  claim separate(bytes, offset, due_in, last_block)
    .abbreviates(plain.separate(bytes, offset, due_in), plain.block(last_block)?.title)

  if bytes.size == 0 { return }
  if (due_in is none or due_in == 0) and plain.block(bytes) is some(found) {
    repeats_are_plain(bytes[found.size..], offset + found.size, found.interval, bytes[..found.size])
    return
  }

  if due_in == 0 {
    repeats_are_plain(bytes, offset, none, [])
  } else {
    repeats_are_plain(bytes[1..], offset + 1, counted_down(due_in, 1), last_block)
  }
}
