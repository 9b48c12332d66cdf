import ./spellings
import ./tests/helpers { all_chars, all_letters }

test strip {
  ""                      => ""
  "¿Dónde ESTÁ el niño?"  => "¿Donde ESTA el nino?"
  "de\u{301}ja\u{300} vu" => "deja vu"
  "Łódź, Đà Nẵng, Ǿrn"    => "Lodz, Da Nang, Orn"
  "ışık İzmir"            => "isik Izmir"
  "Ελλάδα"                => "Ελλαδα"
  "Straße, cœur"          => "Straße, cœur"
  "a ≠ b, 한글, が, हिंदी" => "a ≠ b, 한글, が, हिंदी"
}

test "stripping twice is the same as stripping once" (text: Text) {
  expect strip(strip(text)) == strip(text)
}

test "a letter strips to the same thing whether it's composed or not" {
  set_time_limit(120s)
  for c in all_letters() {
    parts = unicode.nfd("{c}")
    if parts.chars.any(is_accent) { expect strip("{c}") == strip(parts) }
  }
}

// These are written out from NOTES.md, so that no test of them relies on the package's own table.
const stroked = "łđøħŧıŁĐØĦŦ"
const unstroked = "ldohtiLDOHT"

test "a stroke is an accent, which is stripped, restored and kept" {
  expect strip(stroked) == unstroked
  expect add_accents(unstroked, spellings.spelling_of(stroked, :standard), :standard) == stroked
  expect add_accents(stroked, "ĺďóĥťíĺďóĥť", :standard) == stroked
  for c in stroked.chars {
    expect not spellings.agrees("{c}", spellings.spelling_of(strip("{c}"), :standard))
  }
}

fn plainly_stripped(c: Char) -> Text {
  parts = (if unicode.is_letter(c) { unicode.nfd("{c}") } else { "{c}" }).char_list()
  unmarked = parts.filter(part => not (0x300 <= Int(part) <= 0x36f))
  kept: List<Char> = if unmarked == parts { [c] } else { unmarked }
  Text.from_chars(kept.map(part => {
    if stroked.char_list().find(part) is some(at) { Char(unstroked[at]) } else { part }
  }))
}

test "every character of Unicode loses its accents and strokes, and nothing else" {
  set_time_limit(120s)
  for c in all_chars() {
    if unicode.category(c) is :unassigned | :private_use {
      expect strip("{c}") == "{c}"
    } else {
      expect strip("{c}") == plainly_stripped(c)
    }
  }
}

expect split("n\u{303}u\u{323}\u{301}é") == ["n\u{303}", "u\u{323}\u{301}", "é"]
expect split("").is_empty()

test add_accents {
  "Esta", "está", :standard                => "Está"
  "LODZ", "łódź", :standard                => "ŁÓDŹ"
  "compan\u{303}ia", "compañía", :standard => "compan\u{303}ía"
  "pèche", "pêché", :standard              => "pèché"
  "Oro", "ọ\u{300}rọ\u{300}", :standard    => "Ọ\u{300}rọ\u{300}"
  "Isik", "ışık", :standard                => "Işık"
  "J", "ǰ", :standard                      => "J\u{30c}"
  "IZMIR", "izmir", :standard              => "IZMIR"
  "IZMIR", "izmir", :turkish               => "İZMİR"
  "Isik", "ışık", :turkish                 => "Işık"
  "MILLI", "millî", :turkish               => "MİLLÎ"
}

test "adding accents changes nothing else" (typed: Text, wanted: Text, capitals: Capitals) {
  expect strip(add_accents(typed, wanted, capitals)) == strip(typed)
}
