import ./tests/helpers { all_chars }

fn keys(text: Str) -> Text {
  sentences(text).map(sentence => sentence.map(token => token.key).join(" ")).join(" | ")
}

fn words(text: Str) -> Text {
  all_tokens = sentences(text).list().flat_map(sentence => sentence)
  all_tokens
    .filter(token => token.kind == :word)
    .map(token => text[token.start..token.end])
    .join(" ")
}

test keys {
  "„a“ ‘b’"                  => `" a " ' b '`
  "«l’eau» “x”"              => `" l ' eau " " x "`
  ""                         => ""
  " \n\u{a0}"                => ""
  "¿Dónde ESTÁ? Aquí,\nsí. " => "¿ donde esta ? | aqui , si ."
  "l'e\u{301}te\u{301} 2027" => "l ' ete <number>"
  "Ve a www.camion.es ya"    => "ve a <address> ya"
}

test "an address doesn't hide the end of its sentence" {
  stop = each(".", "!", "?", "…")
  expect keys("a ana@x.es{stop} Esta") == "a <address> {stop} | esta"
  expect keys("(www.x.es/a/){stop}» Esta") == "<address> {stop} | \" esta"
  expect keys("[('a@x.es{stop}')] y") == "<address> {stop} | ' ) ] y"
  expect keys("x@{stop}{stop}") == "<address> {stop} | {stop}"
  expect keys("{stop}@ y") == "<address> y"
  expect keys("https://x.es/a{stop}b, y") == "<address> y"
  expect keys("https://x.es/{stop}/ y") == "<address> y"
}

test words {
  "हिंदी a\u{20dd}b"                           => "हिंदी a\u{20dd}b"
  "¡Sí, señor!"                               => "Sí señor"
  "peut-e\u{302}tre"                          => "peut e\u{302}tre"
  "mp3 max_size 2do \u{301} solo"             => "solo"
  "a jose@camion.es (https://x.es/mas) y mas" => "a y mas"
}

fn is_blank(c: Char) -> Bool { c.is_space() or unicode.is_default_ignorable(c) }

test "tokens are in order, and leave out only spaces and invisible characters" (text: Text) {
  var done = 0
  for sentence in sentences(text) {
    for token in sentence {
      expect done <= token.start < token.end
      expect text[done..token.start].chars.all(is_blank)
      done = token.end
    }
  }

  expect text[done..].chars.all(is_blank)
}

test "a word's key has one character for each of its letters, whatever accents they have" {
  set_time_limit(120s)
  for c in all_chars() {
    if not continues_alphanumeric(c) { continue }

    word = "a{c}\u{301}b"
    expect key_of(word).char_count() == letters.split(word).size
  }
}

fn chars_with(property: Str) -> List<Char> {
  ranges = unicode.property_ranges(property) else panic("Unicode has no {property}")
  var found = List<Char>()
  for at in 0..ranges.size by 2 {
    for code in ranges[at]..=ranges[at + 1] { found.push(Char(u32(code))) }
  }

  found
}

test "each of Unicode's quotation marks counts as a plain one" {
  for mark in chars_with("Quotation_Mark") { expect keys("a{mark}b") is `a ' b` | `a " b` }
}

test "none of Unicode's quotation marks or closing brackets hides the end of a sentence" {
  for mark in chars_with("Quotation_Mark") + chars_with("Close_Punctuation") + ">".char_list() {
    expect keys("a@x.es.{mark} y") == "<address> . | {keys("{mark} y")}"
  }
}

test "any of Unicode's quotation marks or opening brackets may come before a path" {
  root = each("/", "~/", "./", "../")
  for mark in chars_with("Quotation_Mark") + chars_with("Open_Punctuation") + "<".char_list() {
    expect keys("{mark}{root}a {mark}{mark}{root}Я.") == "<address> <address> ."
  }
}

test "only a letter from a to z makes an address of the dot before it" {
  for code in 0..0x500 {
    c = Char(u32(code))
    expect (keys("X.{c}") == "<address>") == "@abcdefghijklmnopqrstuvwxyz".contains("{c}")
  }
}

fn is_one_address(text: Str) -> Bool { keys(text) == "<address>" }

// These are all the characters that are seen and aren't spaces, apart from @, which would make an
// address of any run.
fn printed_chars() -> List<Char> {
  all_chars()
    .filter(c => unicode.category(c) is not :unassigned | :private_use)
    .filter(c => c != '@' and not is_blank(c))
}

test "a slash starts a path inside a run of text only after a quote or one of a few marks" {
  set_time_limit(120s)
  leads = chars_with("Quotation_Mark") + "ʼ`.~=:([".char_list()
  for c in printed_chars() { expect is_one_address("X{c}/Y") == leads.has(c) }

  for lead in leads { expect is_one_address("X{lead}\u{ad}/\u{ad}7") }
}

test "only a letter or a digit makes a path of the slash or backslash before it" {
  set_time_limit(120s)
  start = each("/", "X=/", `X\`)
  for c in printed_chars() {
    is_alphanumeric = (unicode.is_letter(c) and c != 'ʼ') or unicode.is_digit(c)
    expect is_one_address("{start}{c}") == is_alphanumeric
  }
}

test is_one_address {
  ";base64,"            => true
  "a;base\u{ad}64,Yg==" => true
  "a;base64"            => false
  "base64,a"            => false
  "a;BASE64,b"          => false
  "</7"                 => false
}
