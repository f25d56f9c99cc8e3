// Something that the page says about the crosses, which is a check's verdict or an explanation.

// Once a cross changes, a remark may be untrue, so it's spent. Its words are then no longer shown,
// but they keep their room, or the grid could move.
pub type Remark<T> = unsaid | shown(gist: T, words: Text) | spent(words: Text)

// The words that the page keeps room for, whether or not they're shown.
pub fn Remark.room(self) -> Text? {
  match self {
    :unsaid => none
    :shown(_, words) | :spent(words) => words
  }
}

pub fn Remark.spend(edit self) {
  claim self is not :shown(_, _) and @room() == (old self).room()

  if self is :shown(_, words) { self = :spent(copy words) }
}
