// Defines the checkpoint of a mixture that has names. This file is only for proofs.
//
// Names don't change the order, so the tag and the layout are version_1.stet's, and only what's
// hashed differs. Saved checkpoints depend on every line here too, so never edit one to get a proof
// to pass, and don't call the code from here.
import crc
import ./mixture { Source }
import ./version_1 { hash, word }

// Whether these bytes are the checkpoint for this position.
pub spec fn is_checkpoint(saved: [u8], sources: [Source], seed: Int, position: Int) -> Bool {
  saved.size == 24
    and saved.load_be32(0) == 0x4d49_5831
    and saved.load_be64(4) == hash(settings(sources, seed))
    and saved.load_be64(12) == position
    and saved.load_be32(20) == crc.crc32_of(0, saved[..20])
}

// What a checkpoint hashes. With no names, it's just what version_1.stet hashes.
pub spec fn settings(sources: [Source], seed: Int) -> [u8] {
  version_1.settings(sources, seed) + suffix(sources)
}

// The names, and then the number of sources, which shows where they begin. That's negated, so that
// it can't be mistaken for the number of passes that ends the settings of a mixture with no names.
pub spec fn suffix(sources: [Source]) -> [u8] {
  if are_unnamed(sources) { [] } else { names(sources) + word(-sources.size) }
}

pub spec fn are_unnamed(sources: [Source]) -> Bool {
  every source in sources { source.name == "" }
}

// Each source's name, even an empty one, and then its size in bytes.
pub spec fn names(sources: [Source]) -> [u8] {
  last = sources.last() else return []
  names(sources[..sources.size - 1]) + last.name.bytes + word(last.name.size)
}
