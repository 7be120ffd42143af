import ./station { frame, header }

// Lists the pieces, with neighboring junk joined, and expects the same for every size of run.
fn pieces(audio: [u8]) -> Text {
  whole = pieces_in_runs(audio, max(audio.size, 1))
  for run_size in [1, 2, 5, 6, 7, 13, 50] { expect pieces_in_runs(audio, run_size) == whole }
  whole
}

fn pieces_in_runs(audio: [u8], run_size: Int) -> Text {
  var scanner = Scanner.new(), found = List<Piece>()
  for run in audio.chunks(run_size) { scanner.feed(run, Shortcut {}, edit found) }
  scanner.finish(edit found)

  var words = List<Text>(), junk = 0, position = 0
  for at, piece in found {
    match piece {
      :frame(parsed) => words.push("frame {parsed.size}")
      :chain(chain) => words.append(chain_words(chain, audio[position..]))
      :cut_off(size) => words.push("cut off {size}")
      :junk(size) => {
        junk += size
        if found.get(at + 1) is not some(:junk(_)) { words.push("junk {replace(edit junk, 0)}") }
      }
    }

    position += piece.size()
  }

  words.join(", ")
}

// Lists a chain's frames, each of which lasts 10 ms.
fn chain_words(chain: Chain, audio: [u8]) -> List<Text> {
  var words = List<Text>(), at = 0
  for _ in 0..chain.frames {
    size = audio.load_be16(at + 3)
    words.push("frame {size}")
    at += size
  }

  expect chain.size == at and chain.ticks == chain.frames * 141_120
  words
}

test "frames of different sizes follow one another" {
  expect pieces([]) == ""
  expect pieces(concat([frame(20), frame(6), frame(8192), frame(9)]))
    == "frame 20, frame 6, frame 8192, frame 9"
}

test "the first frame needs a second header" {
  expect pieces(frame(20)) == "junk 20"
  expect pieces(concat([frame(20), header(30)])) == "frame 20, cut off 6"
  expect pieces(concat(["abc", frame(20), frame(30)])) == "junk 3, frame 20, frame 30"
}

test "a frame's body isn't searched for headers" {
  expect pieces(concat([header(26), frame(10), frame(10), frame(7)])) == "frame 26, frame 7"
}

test "after damage, a header is trusted only if the next is where it predicts" {
  before = concat([frame(10), frame(11), "x"])
  expect pieces(concat([before, frame(12), frame(13)]))
    == "frame 10, frame 11, junk 1, frame 12, frame 13"
  expect pieces(concat([before, frame(12), "y", frame(13), frame(14)]))
    == "frame 10, frame 11, junk 14, frame 13, frame 14"
  expect pieces(concat([before, frame(12)])) == "frame 10, frame 11, junk 13"
}

test "a false header doesn't hide the frames inside its span" {
  // It predicts the middle of a real frame, or a place past the end.
  for size in [21, 8192] {
    expect pieces(concat([header(size), frame(10), frame(30)])) == "junk 6, frame 10, frame 30"
  }
}

test "half a marker doesn't hide the one after it" {
  expect pieces(List.filled(9, u8(0xFF)) + frame(10) + frame(11)) == "junk 9, frame 10, frame 11"
}

test "a last frame that's cut short anywhere isn't counted" {
  for kept in 1..20 {
    expect pieces(concat([frame(10), frame(11), frame(20)[..kept]]))
      == "frame 10, frame 11, cut off {kept}"
  }
}

test "a long stretch of junk isn't kept in memory" {
  var scanner = Scanner.new(), found = List<Piece>()
  run = concat([header(8192), List.filled(994, u8(0))])
  for _ in 0..50 {
    scanner.feed(run, Shortcut {}, edit found)
    expect scanner.held.size < 8192 + 6 and found.size <= 1
  }
}
