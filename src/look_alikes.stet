// Which names of variables or options count as the same. This isn't in share/, since only the
// server compares them.
import unicode
import ../share/recipe { Label }

// Two names look alike if this is the same for both. What can't be seen goes first, since it may
// stand between two spaces, or between a letter and its accent.
pub fn look_of(name: Str) -> Text {
  var visible = ""
  for c in name.chars {
    if not unicode.is_default_ignorable(c) { visible.push_char(c) }
  }

  unicode.name_key(unicode.words(visible).join(" "))
}

pub spec fn has_no_twins(names: [Label]) -> Bool {
  every i in 0..names.size {
    every j in 0..i { look_of(names[j]) != look_of(names[i]) }
  }
}
