// Hops from header to header through audio that's in sync.

import ./frame_header { parse }
import ./plain
import ./sums

// Frames that follow one another directly.
pub data Chain { frames: Int = 0, ticks: Int = 0, size: Size = 0 }

// The audio begins with that many whole, valid frames, which have that size and duration.
pub spec fn Chain.begins(self, audio: [u8]) -> Bool {
  @size <= audio.size and is_chain(audio[..@size], @frames, @ticks)
}

pub spec fn is_chain(audio: [u8], frames: Int, ticks: Int) -> Bool {
  claim if result { frames >= 0 and (frames == 0) == (audio.size == 0) }

  if audio.size == 0 { return frames == 0 and ticks == 0 }
  first = plain.frame(audio, true) else return false
  is_chain(audio[first.size..], frames - 1, ticks - first.ticks)
}

// Returns the frames that the audio begins with, up to the first that's invalid or incomplete.
// It goes on from those that are already known.
pub fn hop(audio: [u8], known: Chain = Chain {}) -> Chain {
  proved require known.begins(audio)
  claim result.begins(audio) and plain.frame(audio[result.size..], true) is none

  var chain = known
  while parse(audio[chain.size..]) is some(header) and header.size <= audio.size - chain.size {
    proof chain_grows(audio, 0, chain.size, chain.frames, chain.ticks)
    chain.frames = sums.of_counts(chain.frames, 1)
    chain.ticks = sums.of_counts(chain.ticks, header.ticks)
    chain.size += header.size
  }

  chain
}

pub proof fn chain_grows(audio: [u8], start: Int, end: Int, frames: Int, ticks: Int) {
  require 0 <= start <= end <= audio.size and is_chain(audio[start..end], frames, ticks)
  decreases end - start
  claim if plain.frame(audio[end..], true) is some(next) {
    is_chain(audio[start..end + next.size], frames + 1, ticks + next.ticks)
  }

  if plain.frame(audio[start..end], true) is some(first) {
    chain_grows(audio, start + first.size, end, frames - 1, ticks - first.ticks)
  }
}
