// Tries each character of Unicode that might be in a skill, alone and after a letter.
fn for_each_word(check: fn(Text, Char)) {
  for code in 0x21..=0x10_ffff {
    last = Char.of(u32(code)) else continue
    if not unicode.is_printable(last) or last.is_space() { continue }
    check("{last}", last)
    check("a{last}", last)
  }
}

test "a skill can have any character that isn't a capital" {
  for_each_word((word, last) => {
    if unicode.is_upper(last) or unicode.category(last).label == "Lt" { return }
    expect Skill.of(unicode.nfc(word)) is not none
  })
}

// Such skills have been saved, and a piece or an account that had one couldn't be loaded.
test "no skill that's its own name key is refused" {
  for_each_word((word, _) => { expect Skill.of(unicode.name_key(word)) is not none })
}

test "two skills never differ only in a capital, or in how an accent is typed" {
  for_each_word((word, last) => {
    // Cherokee is mostly written in capitals, so the two tests above allow both of its cases.
    if unicode.script(last) is :cherokee or Skill.of(word) is none { return }
    for other in [unicode.lower(word), unicode.nfc(word), unicode.nfd(word)] {
      expect other == word or Skill.of(other) is none
    }
  })
}
