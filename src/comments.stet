// Where a comment starts, and how a saved line keeps a name's # from starting one.
//
// Inside a line, a comment's # has to stand alone, since Windows has a theme "High Contrast #1". A
// name can still begin or end with a lone #, if a sign or a comma touches it, as in "Shift #, Tab".
// So a change to `without_comment` needs a matching change to the functions below it.
import unicode

pub fn without_comment(line: Str) -> Str {
  if unicode.trim(line).starts_with("#") { return "" }
  var is_after_space = false
  for (at, c) in unicode.char_indices(line) {
    if c == '#' and is_after_space and first_word(line[at..]) == "#" { return line[..at] }
    is_after_space = c.is_space()
  }

  line
}

pub fn first_word(text: Str) -> Str { unicode.split_prefix_where(text, c => not c.is_space()).0 }

// The sign has a space on each side, unless that would make a name's # start a comment.
pub fn joined(left: Str, sign: Str, right: Str) -> Text {
  before = if left == "#" or ends_in_lone_hash(left) { "" } else { " " }
  after = if right.starts_with("# ") { "" } else { " " }
  "{left}{before}{sign}{after}{right}"
}

// A lone # at the end of a line would be a comment, so a last option that ends in one gets a comma.
pub fn with_last_comma(options: Str) -> Text {
  if ends_in_lone_hash(options) { "{options}," } else { options }
}

// Takes off the comma that `with_last_comma` adds, and no other.
pub fn without_last_comma(options: Str) -> Str {
  rest = options.trim_suffix(",")
  if ends_in_lone_hash(rest) { rest } else { options }
}

fn ends_in_lone_hash(text: Str) -> Bool {
  unicode.trim(text).strip_suffix("#") is some(before) and unicode.trim(before) != before
}
