// The card tells children and positions apart by name alone, so both follow these rules.
import unicode
import ./refusal { Refusal }

// Returns the name without the spaces around it, if it can't be mistaken for one of `others`.
pub fn checked(typed: Str, others: [Text]) -> Text {
  claim if succeeds { not others.has(result) }

  name = unicode.trim(typed)
  if name.is_empty() or name.char_list().any(char => char.is_unsafe_to_print()) {
    fail Refusal.bad_name
  }

  key = unicode.name_key(name)
  if others.any(other => unicode.name_key(other) == key) { fail Refusal.name_taken(name) }
  name
}

// Names with the same key look alike on paper, apart from their case and spacing.
pub fn visible_key(name: Str) -> Text {
  var visible = ""
  for char in name.chars {
    if not unicode.is_default_ignorable(char) { visible.push_char(char) }
  }

  unicode.name_key(unicode.words(visible).join(" "))
}

// This is only for what the coach types, so that a team which already has such names still opens.
pub fn check_looks_new(typed: Str, others: [Text]) {
  key = visible_key(typed)
  if key.is_empty() { fail Refusal.bad_name }
  if others.any(other => visible_key(other) == key) { fail Refusal.name_taken(unicode.trim(typed)) }
}

expect checked(" Ann Lee ", ["Ann"]) == "Ann Lee"
expect checked("ZOË", ["Zoë"]) fails :name_taken("ZOË")
expect checked("  ", []) fails :bad_name
expect checked("Ann\nBo", []) fails :bad_name
