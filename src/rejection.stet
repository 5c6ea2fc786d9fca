// Why a file isn't published.
pub type Rejection = too_small(size: Size) | name_taken

// Returns a word for programs to match, and a sentence for the photographer.
pub fn Rejection.explain(self) -> (Text, Text) {
  match self {
    :too_small(size) => ("not-a-plate", "a file of {size} bytes is too short to be a plate")
    :name_taken => ("name-taken", "a file with that name is already published")
  }
}
