// The originals and copies that several of this folder's tests start from.

// There are four proposals: "the", which both made, "cat" or "fox", and "off".
pub const dog_story = "Title\r\n\r\nSo teh big dog ran."

pub const dog_copies: List<(Text, Text)> = [
  ("ann", "Title\n\nSo the big cat ran."),
  ("bob", "Title\n\nSo the big fox ran off."),
]

// Each colleague makes one proposal, and the two don't clash.
pub const big_rise = "We had a big rise in loans.\n"
pub const large_rise = "We had a large rise in loans.\n"

pub const rise_copies: List<(Text, Text)> = [
  ("ann", large_rise),
  ("bob", "We had a big rise in visits.\n"),
]

// Both add "the", and ann also corrects the word after it.
pub const libary = "We saw libary today.\n"

pub const libary_copies: List<(Text, Text)> = [
  ("ann", "We saw the library today.\n"),
  ("bob", "We saw the libary today.\n"),
]

// How a note lists a first line that she reworded.
pub const reworded = "Not used as it stood, since I reworded that part myself:\n- Line 1: "
