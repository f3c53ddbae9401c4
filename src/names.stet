// The card tells children and positions apart by name alone, so both follow these rules.
import unicode
import ./refusal { Refusal }

// Returns the name without the spaces around it, if it can't be mistaken for one of `others`.
pub fn checked(typed: Str, others: [Text]) -> Text {
  claim if succeeds { not others.has(result) }

  name = unicode.trim(typed)
  if name.is_empty() or name.char_list().any(char => char.is_unsafe_to_print()) {
    fail Refusal.bad_name
  }

  key = unicode.name_key(name)
  if others.any(other => unicode.name_key(other) == key) { fail Refusal.name_taken(name) }
  name
}

// Names with the same key look alike on paper, apart from their case and spacing.
pub fn visible_key(name: Str) -> Text {
  var visible = ""
  for char in name.chars {
    if not unicode.is_default_ignorable(char) { visible.push_char(char) }
  }

  unicode.name_key(unicode.words(visible).join(" "))
}

// This is only for what the coach types, so that a team which already has such names still opens.
pub fn check_looks_new(typed: Str, others: [Text]) {
  key = visible_key(typed)
  if key.is_empty() { fail Refusal.bad_name }
  if others.any(other => visible_key(other) == key) { fail Refusal.name_taken(unicode.trim(typed)) }
}

// What each child goes by on the card and in the grid. That's their first name, unless it could be
// taken for another child's. Then it's their full name, or the card couldn't be followed.
pub fn shortened(full_names: [Text]) -> List<Text> {
  claim result.size == full_names.size
  claim every child, name in full_names {
    has_namesake = any other in 0..full_names.size {
      other != child and visible_key(first_name(full_names[other])) == visible_key(first_name(name))
    }

    result[child] == if has_namesake { name } else { first_name(name) }
  }

  keys = full_names.map(name => visible_key(first_name(name)))
  List.filled_by(full_names.size, child => {
    is_shared = keys.count(key => key == keys[child]) > 1
    if is_shared { copy full_names[child] } else { first_name(full_names[child]) }
  })
}

// A pasted name may begin with a word that can't be seen, and one from a file may have no other.
fn first_name(name: Str) -> Text {
  unicode.words(name).first_where(word => not visible_key(word).is_empty()) else name
}

expect checked(" Ann Lee ", ["Ann"]) == "Ann Lee"
expect checked("ZOË", ["Zoë"]) fails :name_taken("ZOË")
expect checked("  ", []) fails :bad_name
expect checked("Ann\nBo", []) fails :bad_name

test shortened {
  []                                  => []
  ["Jo", "Eli van der Berg"]          => ["Jo", "Eli"]
  ["Mary Ann Baker", "Mary-Ann Cole"] => ["Mary", "Mary-Ann"]
  ["Al\u{a0}Lee", "Bo\u{3000}Li"]     => ["Al", "Bo"]
  ["\u{200b} Al Lee", "\u{200b}"]     => ["Al", "\u{200b}"]
  ["Al Lee", "Bo Lee", "Al Li"]       => ["Al Lee", "Bo", "Al Li"]
  ["Al", "Al Lee", "Ali Lee"]         => ["Al", "Al Lee", "Ali"]
  ["Zoë Lee", "ZOE\u{308} Li"]        => ["Zoë Lee", "ZOE\u{308} Li"]
  ["Al Lee", "Al\u{200b} Li"]         => ["Al Lee", "Al\u{200b} Li"]
  ["Al Lee", "\u{200b} Al"]           => ["Al Lee", "\u{200b} Al"]
}
