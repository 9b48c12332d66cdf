// Writes the numbers and texts that a saved model is made of, and reads them back. Each has just
// one form that's accepted, so that saving a loaded model gives the bytes that it came from.
//
// A number is a LEB128 varint, in as few bytes as it takes. A text is 0, its size and its UTF-8.
// But one that's short and has come before is just its place among the short ones, from 1 up.

import cursor { Cursor }
import leb128
import ./envelope { LoadError }

// A long text is written out each time. Otherwise a few forged bytes could stand for any number of
// copies of it, and fill the memory of whoever loads them. This limit is part of the format.
pub fn is_short(text: Str) -> Bool { text.size <= 32 }

pub type Writer { pub readonly bytes: List<u8>, short_texts: Set<Text> }

pub fn Writer.new() -> Writer { Writer { bytes: [], short_texts: Set() } }

pub fn Writer.number(edit self, number: Size) { leb128.put(edit @bytes, u64(number)) }

pub fn Writer.text(edit self, text: Str) {
  if @short_texts.position(text) is some(position) { return @number(position + 1) }
  if is_short(text) { @short_texts.add(text) }
  @number(0)
  @number(text.size)
  @bytes.extend(text)
}

pub type Reader { input: Cursor, short_texts: Set<Text> }

pub fn Reader.new(bytes: [u8]) -> Reader { Reader { input: cursor.new(bytes), short_texts: Set() } }

pub fn Reader.is_at_end(self) -> Bool { @input.is_at_end() }

pub fn Reader.number(edit self) -> Size {
  bytes = @input.rest
  number = @input.varint_size() catch _ { fail LoadError.damaged }
  size = bytes.size - @input.remaining()
  if size > 1 and bytes[size - 1] == 0 { fail LoadError.damaged }
  number
}

pub fn Reader.text(edit self) -> Text {
  place = @number()
  if place > @short_texts.size { fail LoadError.damaged }
  if place > 0 { return @short_texts.key_at(place - 1) }

  size = @number()
  bytes = @input.bytes(size) catch _ { fail LoadError.damaged }
  text = bytes.utf8() else fail LoadError.damaged
  if is_short(text) and not @short_texts.add(text) { fail LoadError.damaged }
  text
}
