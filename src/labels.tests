import ./station { block }

// Shows the audio with the other pieces in brackets, and expects the same however it arrives.
fn pieces(recording: [u8]) -> Text {
  whole = pieces_in_chunks(recording, max(recording.size, 1))
  for chunk_size in [1, 2, 3, 7, 20] { expect pieces_in_chunks(recording, chunk_size) == whole }
  whole
}

fn pieces_in_chunks(recording: [u8], chunk_size: Int) -> Text {
  var scanner = Scanner.new(), shown = List<u8>(), at = 0, end = 0
  while end < recording.size {
    end = min(end + chunk_size, recording.size)
    while scanner.next(recording[at..end], end == recording.size) is some(piece) {
      match piece {
        :audio(size) => shown.extend(recording[at..at + size])
        :label(found) => shown.extend(concat(["[", found.title, "]"]))
        :repeat(_) => shown.extend("[same]")
        :missing => shown.extend("[missing]")
        :cut_off(size) => shown.extend("[cut off {size}]")
      }

      at += piece.size()
    }
  }

  expect at == recording.size
  shown.utf8_lossy()
}

test "a block, worked by hand" {
  expect block("Hi", 16000) == concat(["LABL", [0x3E, 0x80, 2], "Hi", [0x6C, 0x94, 0xF0, 0xCA]])
}

test "blocks are lifted out of the audio, wherever the recording begins" {
  expect pieces([]) == ""
  expect pieces(concat([block("A", 3), "abc", block("", 3), "def"])) == "[A]abc[]def"
  expect pieces(concat(["LAB", block("A", 3), "abc", block("B", 3), "d"])) == "LAB[A]abc[B]d"
  expect pieces("no LABL here") == "no [cut off 9]"
  expect pieces("no LABL here".repeat(10) + ".".repeat(110))
    == "no LABL here".repeat(10) + ".".repeat(110)
}

test "a block is a repeat only if all of it is the same, and none was missing in between" {
  same = block("A", 1)
  expect pieces(concat([same, "a", same, "b", block("A", 2), "cd", same])) == "[A]a[same]b[A]cd[A]"
  expect pieces(concat([same, "ab", same, "c", same])) == "[A]a[missing]b[A]c[same]"
  expect pieces(concat([same, "a", same[..same.size - 1], "?"])).starts_with("[A]a[missing]")
}

test "the largest title and interval" {
  title = "t".repeat(255)
  audio = "a".repeat(65535)
  expect pieces_in_chunks(concat([block(title, 65535), audio, block("B", 1)]), 4096)
    == "[{title}]{audio}[B]"
}

test "audio that looks like a block is still audio, when no block is due" {
  fake = block("Fake", 5)
  expect pieces(concat([block("A", fake.size), fake, block("B", 1)])) == "[A]{fake.utf8_lossy()}[B]"
}

test "a block with any bit flipped is missing, and the next one is found" {
  audio = "a".repeat(300)
  for bit in 0..8 * block("B", 300).size {
    var damaged = block("B", 300)
    damaged[bit / 8] ^= u8(1) << (bit % 8)
    expect pieces_in_chunks(concat([block("A", 300), audio, damaged, audio, block("C", 300)]), 64)
      == "[A]{audio}[missing]{damaged.utf8_lossy()}{audio}[C]"
  }
}

test "an interval of 0 is invalid" { expect pieces(block("A", 0)) == block("A", 0).utf8_lossy() }

test "added bytes only delay the next block" {
  expect pieces(concat([block("A", 3), "abcXY", block("B", 3), "def", block("C", 3)]))
    == "[A]abc[missing]XY[B]def[C]"
}

test "lost bytes cost one block" {
  shown = pieces(concat([block("A", 3), "a", block("B", 3), "def", block("C", 3), "ghi"]))
  expect shown.starts_with("[A]aLA[missing]BL") and shown.ends_with("def[C]ghi")
}

test "a last block that's cut short anywhere isn't audio" {
  for kept in 1..block("B", 3).size {
    expect pieces(concat([block("A", 3), "abc", block("B", 3)[..kept]])) == "[A]abc[cut off {kept}]"
  }
}

test "during a search, a cut block needs the whole of its marker" {
  for kept in 1..block("B", 3).size {
    ending: Text = if kept < 4 { "LABL"[..kept] } else { "[cut off {kept}]" }
    expect pieces(concat(["abc", block("B", 3)[..kept]])) == "abc{ending}"
    expect pieces(concat([block("A", 2), "abc", block("B", 3)[..kept]]))
      == "[A]ab[missing]c{ending}"
  }
}

test "a block isn't cut if a valid block or header begins in it, though a later one can be" {
  too_long = "LABL@@z"
  header = station.header(20)
  expect pieces(concat([too_long, block("B", 3)])) == "{too_long}[B]"
  expect pieces(concat(["LABL", header])) == "LABL{header.utf8_lossy()}"
  expect pieces(concat([too_long, header[..5]])) == "[cut off 12]"
  expect pieces(concat([too_long, too_long])) == "[cut off 14]"
  expect pieces(concat([block("A", 1), "a", too_long, header, too_long]))
    == "[A]a[missing]{too_long}{header.utf8_lossy()}[cut off 7]"
}
