fn written(texts: [Text]) -> List<u8> {
  var out = Writer.new()
  for text in texts { out.text(text) }
  out.bytes
}

fn texts_in(bytes: [u8]) -> List<Text> {
  var input = Reader.new(bytes), texts = List<Text>()
  while not input.is_at_end() { texts.push(input.text()) }
  texts
}

fn number_in(bytes: [u8]) -> Size {
  var input = Reader.new(bytes)
  input.number()
}

test "a number reads back" (number: Size) {
  var out = Writer.new()
  out.number(number)
  expect number_in(out.bytes) == number
}

test "texts read back, the first time and again" (texts: List<Text>) {
  expect texts_in(written(texts + texts)) == texts + texts
}

test "a short text is written out once, and a long one each time" {
  expect written(["a", "", "a", ""]) == [0, 1, 'a', 0, 0, 1, 2]

  (short, long) = ("a".repeat(32), "a".repeat(33))
  expect written([short, short]) == written([short]) + [1]
  expect written([long, long]) == written([long]) + written([long])
  expect texts_in(written([long, long])) == [long, long]
  expect texts_in(written([long]) + [1]) fails :damaged
}

test "a number that's cut short, padded or too large is refused" {
  expect number_in([]) fails :damaged
  expect number_in([0x80]) fails :damaged
  expect number_in([0x81, 0]) fails :damaged
  expect number_in(List.filled(9, u8(0xff)) + [1]) fails :damaged
}

test "a text that's cut short, isn't UTF-8, is unknown or is written out twice is refused" {
  expect texts_in([0, 2, 'a']) fails :damaged
  expect texts_in([0, 1, 0xff]) fails :damaged
  expect texts_in([0, 1, 'a', 2]) fails :damaged
  expect texts_in([0, 1, 'a', 0, 1, 'a']) fails :damaged
}
