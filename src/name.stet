import unicode

// What people call a dancer, a piece, a role, a passage, a skill or a tour. Saved ones are read as
// this type too, so the stricter rule for new ones is in new_names.stet.
pub type Name = Text
  where is_name(it),
    "must be 1 to 100 characters, with no control characters and no space at either end"

fn is_name(text: Str) -> Bool {
  1 <= text.char_count() <= 100
    and unicode.trim(text) == text
    and text.bytes.all(byte => byte >= ' ' and byte != 0x7f)
}

expect Name.of("Zoë's solo") is not none
expect Name.of(each("", " Moon", "Moon ", "Mo\0on", "Mo\non")) is none
expect Name.of("é".repeat(100)) is not none and Name.of("e".repeat(101)) is none

// Skills are matched by their spelling, so capitals and loose accents mustn't give one a second.
// A name's key is always allowed, but it isn't enough, since it turns ß into ss and ς into σ.
pub type Skill = Name
  where it == unicode.name_key(it) or it == unicode.nfc(unicode.lower(it)),
    "must be in lower case, with its accents composed (NFC)"

expect Skill.of(each("wheelie", "counter-balance tilt", "plié")) is not none
expect Skill.of(each("Wheelie", "plie\u{301}")) is none
