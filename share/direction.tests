import unicode

test contained {
  "Zoë O’Neil 李"      => "Zoë O’Neil 李"
  "\u{202E}Bo"         => "Bo"
  "\u{202B}דן\u{202C}" => "\u{2068}דן\u{2069}"
  "\u{2069}ד\u{2029}ן" => "\u{2068}ד ן\u{2069}"
  "Bo\u{200F}"         => "\u{2068}Bo\u{200F}\u{2069}"
}

expect tale("דן\n\n\u{202E}Bo\u{2069} ran") == "דן\n\nBo ran"

// Persian needs the non-joiner in its names.
expect contained("علی\u{200C}رضا").contains("\u{200C}")

test "every character of these right-to-left scripts is isolated" {
  script = each("Hebrew", "Arabic", "Syriac", "Thaana", "Nko", "Adlam", "Hanifi_Rohingya")
  ranges = unicode.property_ranges(script) else panic("there's no such script")
  for range in ranges.chunks(2) {
    for code in range[0]..=range[1] {
      character = Char(u32(code))
      expect contained("{character}") == "\u{2068}{character}\u{2069}"
    }
  }
}
