// The outer scanner. It divides a recording into label blocks and the audio between them, and looks
// for frames only in a block that seems to be cut short. FORMAT.md has a block's layout.

part proofs/labels

import crc
import ./frame_header
import ./plain

const marker = "LABL"
const title_offset = 7
const checksum_size = 4
pub const max_block_size = title_offset + 255 + checksum_size

// The pieces cover the recording exactly, in order.
pub type Piece =
  | audio(Size)
  | label(Block)
  | repeat(Size)   // The same block as the last, with none missing in between.
  | missing        // No valid block is here, where one was due. This takes up no bytes.
  | cut_off(Size)  // The start of a block that the end of the recording cut short.

pub data Block { size: Size, interval: u16, title: List<u8> }

spec fn Block.plain(self) -> plain.Block {
  plain.Block { size: @size, interval: @interval, title: @title }
}

pub fn Piece.size(self) -> Size {
  match self {
    :audio(size) | :repeat(size) | :cut_off(size) => size
    :label(block) => block.size
    :missing => 0
  }
}

pub spec fn size_of(pieces: [Piece]) -> Int { pieces.sum(piece => piece.size()) }

// It begins by searching, since a recording may start anywhere between two blocks.
pub type Scanner {
  state: State = :searching,
  last_block: List<u8> = [],  // It's empty while the scanner is searching.
}
  claim if @state is :searching {
    @last_block.is_empty()
  } else {
    plain.block(@last_block)?.size == @last_block.size
  }

type State = searching | due_in(Size)

pub fn Scanner.new() -> Scanner {
  claim result.is_searching()

  Scanner {}
}

// Returns the piece that the unread input begins with, or none if it takes more input to tell.
// `is_end` says that no more will come.
pub fn Scanner.next(edit self, input: [u8], is_end: Bool) -> Piece? {
  claim if result is some(piece) { piece.size() <= input.size }
  claim if is_end and input.size > 0 { result is not none }

  // A repeat is a valid block with the last one's title. It's never the first after a search.
  claim if result is some(:repeat(size)) {
    old @state == :due_in(0)
      and plain.block(input) == plain.block(old @last_block)
      and plain.block(input)?.size == size
  }

  claim if result is some(:missing) { @state is :searching }

  // No piece is settled while later input could still change it.
  claim match result {
    some(piece) => is_justified(old self, input, is_end, piece, self)
    none => self == old self and input.size < max_block_size
  }

  if input.is_empty() { return none }
  if @state is :due_in(left) and left > 0 {
    size = min(left, input.size)
    @state = :due_in(left - size)
    return :audio(size)
  }

  // Nearly every block is a repeat, and one that equals a valid block needs no checksum.
  if not @last_block.is_empty() and input.starts_with(@last_block) {
    @state = :due_in(@last_block.load_be16(marker.size))
    return :repeat(@last_block.size)
  }

  match parse(input) {
    :valid(block) => {
      @last_block.clear()
      @last_block.extend(input[..block.size])
      @state = :due_in(block.interval)
      :label(block)
    }
    :incomplete if not is_end => none
    :incomplete if @is_cut_label(input) => :cut_off(input.size)
    _ if @state is :searching => :audio(distance_to_marker(input))
    :incomplete | :invalid => {
      // Lost or added bytes may have moved every later block, so counting on would miss them all.
      @state = :searching
      @last_block.clear()
      :missing
    }
  }
}

// The bytes begin a block that would run past the recording's end. If anything valid follows, it's
// the block's size that is wrong.
fn Scanner.is_cut_label(self, rest: [u8]) -> Bool {
  proved require plain.is_unfinished_block(rest) and (@state is :searching or @state == :due_in(0))
  claim result == plain.is_cut_label(rest, @due_in())

  if @state is :searching and rest.size < marker.size { return false }
  for at in 1..rest.size {
    if parse(rest[at..]) is :valid(_) or frame_header.parse(rest[at..]) is not none { return false }
  }

  true
}

// Returns how many bytes can be passed over before another block could begin, which is at least
// one.
fn distance_to_marker(input: [u8]) -> Size {
  require input.size > 0
  claim 0 < result <= input.size and has_no_marker(input, result)

  prove every at in 1..input.size - 3 {
    if input[at..at + 4] == "LABL" { appears_at(input[1..], marker, at - 1) }
  }

  if input[1..].find_bytes(marker) is some(at) { return 1 + at }
  max(input.size - (marker.size - 1), 1)
}

type Parsed = valid(Block) | incomplete | invalid

fn parse(bytes: [u8]) -> Parsed {
  // It accepts exactly the blocks that FORMAT.md calls valid.
  claim match result {
    :valid(block) => plain.block(bytes) == block.plain()
    else => plain.block(bytes) is none
  }

  claim (result is :incomplete) == plain.is_unfinished_block(bytes)

  if not marker.bytes.starts_with(bytes.first_items(marker.size)) { return :invalid }
  if bytes.size < title_offset { return :incomplete }
  interval = bytes.load_be16(marker.size)
  title_end = title_offset + Int(bytes[title_offset - 1])
  checksum = bytes.be32(title_end) else return :incomplete
  if interval == 0 or checksum != crc.crc32(0, bytes[..title_end]) { return :invalid }
  :valid(Block { size: title_end + checksum_size, interval, title: bytes[title_offset..title_end] })
}
