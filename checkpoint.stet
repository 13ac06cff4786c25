// A checkpoint's 24 bytes: the tag, a mixture's fingerprint, a position and a CRC-32 of those
// three. The numbers are big-endian.
import crc

// This is "MIX1", whose order version_1.stet defines. A version that deals any stream differently
// needs a new tag, or it would resume an old job at the wrong records.
const tag: u32 = 0x4d49_5831

pub type Error = damaged | other_version | other_mixture

Error is Shown {
  fn text(self) -> Text {
    match self {
      :damaged => "the checkpoint is damaged, or isn't a checkpoint"
      :other_version => "the checkpoint is from another version of the mixture package"
      :other_mixture =>
        "the checkpoint was made with other sources or another seed, or different earlier changes"
    }
  }
}

pub fn write(fingerprint: u64, position: Int) -> List<u8> {
  require position >= 0
  claim holds(result, fingerprint, position)

  var saved = List<u8>()
  saved.put_be32(tag)
  saved.put_be64(fingerprint)
  saved.put_be64(u64(position))
  saved.put_be32(crc.crc32(0, saved))
  saved
}

// Returns the position that these bytes give, so that the caller can choose a fingerprint for
// `read`. Nothing has been checked yet.
pub fn unchecked_position(saved: [u8]) -> Int? { Int.of(try saved.be64(12)) }

// Returns the saved position, if it's in the stream that has this fingerprint and size.
pub fn read(saved: [u8], fingerprint: u64, stream_size: Int) -> Int fails Error {
  claim if succeeds {
    0 <= result <= stream_size and holds(saved, fingerprint, result)
  }

  claim every position in 0..=stream_size {
    if holds(saved, fingerprint, position) { succeeds and result == position }
  }

  if saved.size != 24 or saved.load_be32(20) != crc.crc32(0, saved[..20]) { fail :damaged }
  if saved.load_be32(0) != tag { fail :other_version }
  if saved.load_be64(4) != fingerprint { fail :other_mixture }
  position = saved.load_be64(12)
  if position > stream_size { fail :damaged }
  Int(position)
}

// The rest of this file is only for proofs.

// Whether these bytes are the checkpoint for this position.
pub spec fn holds(saved: [u8], fingerprint: u64, position: Int) -> Bool {
  saved.size == 24
    and saved.load_be32(0) == tag
    and saved.load_be64(4) == fingerprint
    and saved.load_be64(12) == position
    and saved.load_be32(20) == crc.crc32_of(0, saved[..20])
}

// A checkpoint with one byte changed is no checkpoint at all.
pub proof fn a_changed_byte_shows(saved: [u8], fingerprint: u64, position: Int, at: Int, byte: u8) {
  require holds(saved, fingerprint, position), 0 <= at < 24, byte != saved[at]

  spec changed = saved.with_item_at(at, byte)
  claim every other: Int { not holds(changed, fingerprint, other) }

  if at < 20 { crc.crc32_shows_change(0, saved[..20], at, byte) }
}
