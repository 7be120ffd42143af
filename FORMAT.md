# The stream's format
A recording is any stretch of a stream. It has no file header, and may begin and end at any byte.
Numbers are big-endian.

The stream has two layers. The audio is a series of frames. After every *interval* bytes of audio,
the station inserts a label block, without regard to where the frames begin and end.

    audio       [ frame 1 ][ frame 2      ][ frame 3 ][ frame 4   ]
    stream      [ frame 1 ][ fra<label>me 2      ][ fram<label>e 3 ][ frame 4   ]

## A frame
| Bytes | What they hold |
|-|-|
| 2 | The marker, FF A5 |
| 1 | The sample rate's code in the high four bits, and the sample count's code in the low four |
| 2 | The size of the whole frame with its header, from 6 to 8,192 |
| 1 | The CRC-8 of the three bytes before it (polynomial 07, starting from 0, not reflected) |
| the rest | The sound, which is never looked at and has no checksum |

| Code | 0 | 1 | 2 | 3 | 4 | 5 | 6 | 7 | 8 | 9 | 10 |
|-|-|-|-|-|-|-|-|-|-|-|-|
| Samples a second | 8000 | 11025 | 12000 | 16000 | 22050 | 24000 | 32000 | 44100 | 48000 | 88200 | 96000 |
| Samples in the frame | 120 | 240 | 384 | 480 | 576 | 960 | 1024 | 1152 | 2048 | | |

A header with any other code is invalid. A frame lasts for its samples divided by its rate. That is
always a whole number of *ticks*, of which a second has 14,112,000.

## A label block
| Bytes | What they hold |
|-|-|
| 4 | The marker, `LABL` |
| 2 | The interval: how many bytes of audio come before the next block, from 1 to 65,535 |
| 1 | The size of the title |
| 0 to 255 | The title of the track that's on, normally in UTF-8. It's blank (empty) if no track is |
| 4 | The CRC-32, as in zlib, of all of the block before it |

Every block repeats the interval and the title, so a listener can tune in anywhere. A label applies
to the frames that begin after it.

## Reading a damaged recording
**Labels.** The reader searches for the first valid block, and from there counts its way to each next
one. If no valid block is where one is due, it searches on from that byte. All that isn't in a valid
block is passed on as audio, apart from a cut label.
If over 66,065 bytes pass before the first valid block, or the end if there's none, that's damage.
A sound stream's longest such stretch is the largest interval, with 265 bytes of a block at each end.

**A cut label.** A block that would run past the recording's end is a cut label just when both of
these are true. Any other such block is like one with a wrong checksum.
- It's due, or a search reaches it and all four bytes of its marker are there.
- No valid block and no valid frame header begins after its first byte.

**Frames.** The reader starts out of sync. There, a frame is valid only if its header is, and another
valid header follows it directly. Otherwise the reader moves on by one byte. After a valid frame
it's in sync, and the next frame is valid if its header is and all of its bytes are there. An invalid
header puts it out of sync again.

**Credit.** A gap between two valid frames may mean that bytes were lost, and a new label with them.
So the last label applies to the frames after the gap only if the next block is valid and where
it's due.
