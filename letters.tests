test strip {
  ""                      => ""
  "¿Dónde ESTÁ el niño?"  => "¿Donde ESTA el nino?"
  "de\u{301}ja\u{300} vu" => "deja vu"
  "Łódź, Đà Nẵng, Ǿrn"    => "Lodz, Da Nang, Orn"
  "ışık İzmir"            => "isik Izmir"
  "Ελλάδα"                => "Ελλαδα"
  "Straße, cœur"          => "Straße, cœur"
  "a ≠ b, 한글, が, हिंदी" => "a ≠ b, 한글, が, हिंदी"
}

test "stripping twice is the same as stripping once" (text: Text) {
  expect strip(strip(text)) == strip(text)
}

test "a letter strips to the same thing whether it's composed or not" {
  set_time_limit(120s)
  for code in 0..0x1_0000 {
    c = Char.of(u32(code)) else continue
    parts = unicode.nfd("{c}")
    if unicode.is_letter(c) and parts.chars.any(is_accent) { expect strip("{c}") == strip(parts) }
  }
}
