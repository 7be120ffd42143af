// Hops from header to header through audio that's in sync.

import ./frame_header { parse }

// Frames that follow one another directly.
pub data Chain { frames: Int = 0, ticks: Int = 0, size: Size = 0 }

// Returns the frames that the audio begins with, up to the first that's invalid or incomplete.
// It goes on from those that are already known.
pub fn hop(audio: [u8], known: Chain = Chain {}) -> Chain {
  var chain = known
  while parse(audio[chain.size..]) is some(header) and header.size <= audio.size - chain.size {
    chain.frames += 1
    chain.ticks += header.ticks
    chain.size += header.size
  }

  chain
}
