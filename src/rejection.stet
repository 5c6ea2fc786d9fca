import /share/plate { Kind }
import ./checks { Check }

// Why a file isn't published. `at` is the offset of the pointer that's at fault.
pub type Rejection =
  | name_taken
  | too_large(size: Size, limit: Size)
  | not_a_plate
  | pointer_outside(at: Size, offset: u64, size: u64, file_size: Size)
  | pointer_loop(at: Size, target: Size)  // `target` is a directory's offset, or the header's
  | overlap(at: Size, shared_byte: Size)
  | bad_pointer(at: Size, problem: Text)
  | missing_section(Kind)
  | damaged(at: Size, offset: Size)
  | bad_section(kind: Kind, problem: Text)
  | failed_check(check: Check, problem: Text)
  | wrong_digest

// Returns a word for programs to match, and a sentence for the photographer.
pub fn Rejection.explain(self) -> (Text, Text) {
  match self {
    :name_taken => ("name-taken", "a file with that name is already published")
    :too_large(size, limit) =>
      ("too-large", "the file has {size} bytes, but the site takes at most {limit}")
    :not_a_plate => ("not-a-plate", "the file doesn't begin with a plate's header")
    :pointer_outside(at, offset, size, file_size) => (
      "pointer-outside",
      "the pointer at offset {at} leads to {size} bytes at offset {offset}, but the file ends at {file_size}",
    )
    :pointer_loop(at, 0) => ("pointer-loop", "the pointer at offset {at} loops back to the header")
    :pointer_loop(at, directory) => (
      "pointer-loop",
      "the pointer at offset {at} loops back to the directory at offset {directory}",
    )
    :overlap(at, shared_byte) => (
      "overlap",
      "the pointer at offset {at} leads to offset {shared_byte}, which another part of the file already uses",
    )
    :bad_pointer(at, problem) => ("bad-pointer", "the pointer at offset {at} {problem}")
    :missing_section(kind) => ("missing-section", "the file has no {kind.tag} section")
    :damaged(at, offset) => (
      "damaged",
      "the part at offset {offset} doesn't match the checksum in the pointer at offset {at}",
    )
    :bad_section(kind, problem) => ("bad-section", "the {kind.tag} section {problem}")
    :failed_check(check, problem) => (check.name, problem)
    :wrong_digest => ("wrong-digest", "the file doesn't match the digest that was offered")
  }
}
