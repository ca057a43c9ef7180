// Splits a room's name into plain words, and remembers the punctuation between them.
import unicode
import ./bed_words

// `words` are in lower case, with abbreviations spelled out. For each of them, `gaps` has the
// spaces and separators that came before it.
pub type SplitName { pub readonly words: List<Text> = [], gaps: List<Text> = [] }

// Any other mark is a word of its own, so that it can't hide the word beside it. A hyphen between
// spaces is listed too, since one name may use it to separate words, and a bare one to join them.
const separators: List<Text> = [",", " - ", "-", ".", "(", ")"]
const separator_chars = ascii_set_where(c => separators.any(mark => mark.has(c)))

pub fn split(written: Str) -> SplitName {
  padded = " {unicode.lower(written)} ".replace(" w/o ", " without ").replace(" w/", " with ")
  chars = padded.trim_prefix(" ").char_list()

  var name = SplitName {}, at = 0
  loop {
    start = end_of_gap(chars, at)
    if start == chars.size { return name }
    end = end_of_word(chars, start)
    name.add(Text.from_chars(chars[at..start]), Text.from_chars(chars[start..end]))
    at = end
  }
}

fn end_of_gap(chars: [Char], start: Size) -> Size {
  var end = start
  while end < chars.size and (chars[end].is_space() or starts_with_separator(chars[end..])) {
    end += 1
  }

  end
}

fn starts_with_separator(chars: [Char]) -> Bool {
  // The mark in "Level -1" or "Suite 1.2" is part of what the name says.
  if chars is ['-' | '.', '0'..='9', ..] { return false }
  u8.of(Int(chars[0])) is some(byte) and separator_chars.has(byte)
}

fn end_of_word(chars: [Char], start: Size) -> Size {
  if is_mark(chars[start]) { return start + 1 }
  for end in start + 1..chars.size {
    c = chars[end]
    follows_number = c is 'a'..='z' and chars[end - 1].is_digit()  // as in 2QN
    if c.is_space() or is_mark(c) or follows_number { return end }
  }

  chars.size
}

fn is_mark(c: Char) -> Bool {
  c is not 'a'..='z' | '\'' | '’' and unicode.is_punctuation_or_symbol(c)
}

fn SplitName.add(edit self, take gap: Text, written: Str) {
  for word in spelled_out(written).words() {
    // Only a view is the same of either. A hotel can have both an Ocean Wing and a Sea Wing.
    if word == "view" and @words.last() == "ocean" { @words[@words.size - 1] = "sea" }

    // The hyphen of "Sea-View" or "Non-Smoking" is only a space.
    if word == "view" and gap.strip_suffix("-") is some(rest) { gap = "{rest} " }
    if @words.last() == "non" and gap.strip_prefix("-") is some(rest) { gap = " {rest}" }

    @words.push(word)
    @gaps.push(replace(edit gap, ""))
  }
}

table spelled_out(word: Str) -> Str {
  "std"                    => "standard"
  "sup"                    => "superior"
  "dlx"                    => "deluxe"
  "exec"                   => "executive"
  "jr"                     => "junior"
  "ste"                    => "suite"
  "rm"                     => "room"
  "vw"                     => "view"
  "&"                      => "and"
  "seaview" or "oceanview" => "sea view"
  "nonsmoking"             => "non smoking"
  else                     => bed_words.abbreviated_in_name(word)?.name else word
}

// Whether `holds` is true of any way to read the name's punctuation. A reading is the words, with
// an "and" wherever they're separated. A comma always separates them. Another mark may or may not,
// so there's one more reading for each kind that the name has.
pub fn SplitName.any_reading(self, holds: fn([Text]) -> Bool) -> Bool {
  separators.any(mark => {
    is_reading = mark == "," or @gaps.any(gap => gap.contains(mark))
    is_reading and holds(@separated_by(mark))
  })
}

fn SplitName.separated_by(self, mark: Str) -> List<Text> {
  var reading = List<Text>()
  for at, word in @words {
    if @gaps[at].contains(",") or @gaps[at].contains(mark) { reading.push("and") }
    reading.push(word)
  }

  reading
}
