// Wraps a saved model's contents, so that other bytes, newer formats and damage are all noticed.
//
//   8 bytes   0x89 and then "accents". No UTF-8 text begins with that byte.
//   4 bytes   The version of the format. Every later one has to begin with these two fields too.
//   8 bytes   The size of the contents.
//             The contents.
//   4 bytes   The CRC-32 of all the bytes before it.
//
// Numbers have their lowest byte first.

import crc

// Why some bytes weren't loaded.
pub type LoadError = not_a_model | newer_format | damaged

pub LoadError is Shown {
  fn text(self) -> LogLine {
    match self {
      :not_a_model => "this isn't a saved model"
      :newer_format => "this model was saved in a newer format than this release can read"
      :damaged => "this saved model is damaged"
    }
  }
}

const signature: [u8; 8] = [0x89, 'a', 'c', 'c', 'e', 'n', 't', 's']
const version = 1

const version_at = 8
const size_at = 12
const contents_at = 20
const checksum_size = 4

pub fn wrap(contents: [u8]) -> List<u8> {
  claim is_whole(result) and contents_of(result) == contents

  var saved = List<u8>()
  saved.extend(signature)
  saved.put_le32(version)
  saved.put_le64(u64(contents.size))
  saved.extend(contents)
  saved.put_le32(crc.crc32(0, saved))
  saved
}

// Returns the contents.
pub fn unwrap(saved: [u8]) -> [u8] {
  claim succeeds == is_whole(saved)
  claim if succeeds { result == contents_of(saved) }

  if not saved.starts_with(signature) { fail LoadError.not_a_model }

  // The version comes first, since a newer format may have another kind of checksum.
  found = saved.le32(version_at) else fail LoadError.damaged
  if found > version { fail LoadError.newer_format }

  // A checksum could miss a change of length, so the size is there too.
  end = saved.size - checksum_size
  if found != version
      or end < contents_at
      or saved.le64(size_at) != u64(end - contents_at)
      or saved.le32(end) != crc.crc32(0, saved[..end]) {
    fail LoadError.damaged
  }

  saved[contents_at..end]
}

// The claims above are written in terms of these definitions.

pub spec fn is_whole(saved: [u8]) -> Bool {
  end = saved.size - 4
  end >= 20
    and saved[..8] == signature
    and number_at(saved, 8) == 1
    and number_at(saved, 12) + (1 << 32) * number_at(saved, 16) == end - 20
    and number_at(saved, end) == crc.crc32_of(0, saved[..end])
}

spec fn contents_of(saved: [u8]) -> [u8] {
  if saved.size < 24 { [] } else { saved[20..saved.size - 4] }
}

spec fn number_at(saved: [u8], at: Int) -> Int {
  if at < 0 or at + 4 > saved.size { return 0 }
  Int(saved[at])
    + 256 * (Int(saved[at + 1]) + 256 * (Int(saved[at + 2]) + 256 * Int(saved[at + 3])))
}

// No model is the start of another, so one that's cut short or added to isn't whole.
pub proof fn shows_change_of_size(saved: [u8], size: Int) {
  require 0 <= size < saved.size
  claim not (is_whole(saved) and is_whole(saved[..size]))
}

pub proof fn shows_changed_byte(saved: [u8], at: Int, byte: u8) {
  require is_whole(saved), 0 <= at < saved.size, byte != saved[at]
  claim not is_whole(saved.with_item_at(at, byte))

  end = saved.size - 4
  if at < end { crc.crc32_shows_change(0, saved[..end], at, byte) }
}
