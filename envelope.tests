test "what's wrapped comes back" (contents: List<u8>) { expect unwrap(wrap(contents)) == contents }

test "bytes that don't begin with the signature aren't a model" (text: Text) {
  expect unwrap(text) fails :not_a_model
  expect unwrap("accents" + text) fails :not_a_model
}

test "bytes that are cut short or added to are refused" (contents: List<u8>, more: List<u8>) {
  saved = wrap(contents)
  for size in 0..8 { expect unwrap(saved[..size]) fails :not_a_model }
  for size in 8..saved.size { expect unwrap(saved[..size]) fails :damaged }
  expect unwrap(saved + [0] + more) fails :damaged

  // These end in the right checksum for all that comes before it.
  expect unwrap(saved + crc.crc32(0, saved).le_bytes()) fails :damaged
}

fn with_version(other: u32) -> List<u8> {
  var saved = wrap("contents")
  end = saved.size - checksum_size
  saved.store_le32(version_at, other)
  saved.store_le32(end, crc.crc32(0, saved[..end]))
  saved
}

test "a version that isn't this one is refused, even with the right checksum" {
  expect unwrap(with_version(1)) succeeds
  expect unwrap(with_version(0)) fails :damaged
  expect unwrap(with_version(each(2, 256, 0xffff_ffff))) fails :newer_format
}

test "each reason is shown in plain words" {
  expect LoadError.all.map(reason => "{reason}") == [
    "this isn't a saved model",
    "this model was saved in a newer format than this release can read",
    "this saved model is damaged",
  ]
}
