// What a command has to say. It's printed once the work is over and the locks are released, so a
// reader that's slow or gone can't hold up a move or cut one short.

pub data Report { lines: List<Text> = [], problems: List<Text> = [] }

// Something that the program won't do, in words for the user.
pub data Refusal { reason: Text }

Refusal is Shown {
  fn text(self) -> Text { @reason }
}
