// Paths as lists of names. A name can't climb out of its folder, so a path that's read from a
// damaged record still stays where it belongs.

// One entry of a folder, spelled as `system.decode_file_name` spells it.
pub type Name = Text where is_name(it)

fn is_name(text: Str) -> Bool {
  not text.is_empty() and text != "." and text != ".." and not text.has('/') and not text.has(0)
}

pub fn relative(path: [Name]) -> Text { path.map(name => Text(name)).join("/") }

pub fn absolute(path: [Name]) -> Text { "/{relative(path)}" }

// Follows `text` from the folder `base` by its spelling alone, without looking for links.
pub fn follow(base: [Name], text: Str) -> List<Name> {
  var path = if text.starts_with("/") { List<Name>() } else { copy base }
  for word in text.split('/') {
    if word == ".." { _ = path.pop() }
    if Name.of(word) is some(name) { path.push(name) }
  }

  path
}

// Splits a path into its folder and its last name, and ignores any slashes at its end. Returns none
// if it has no last name, as ".", ".." and "/" don't.
pub fn split_last(text: Str) -> (Text, Name)? {
  var rest = text
  while rest.strip_suffix("/") is some(shorter) { rest = shorter }
  (before, after) = rest.cut_last('/')
  last = after else return (".", try Name.of(before))
  ("{before}/", try Name.of(last))
}

expect absolute(follow(["a", "b"], "../c/./d//")) == "/a/c/d"
expect absolute(follow(["a"], "/../b")) == "/b"
expect split_last("a") == (".", "a")
expect split_last("/a") == ("/", "a")
expect split_last("a/b//") == ("a/", "b")
expect ["", "/", ".", "a/..", "a/./"].all(text => split_last(text) is none)
