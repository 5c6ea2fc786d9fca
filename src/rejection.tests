// The proofs stop at the Rejection, so these pin down the words and offsets that a client gets.
fn reply(rejection: Rejection) -> Text {
  (code, sentence) = rejection.explain()
  "{code} {sentence}"
}

test reply {
  :pointer_outside(1, 2, 3, 4)         => "pointer-outside the pointer at offset 1 leads to 3 bytes at offset 2, but the file ends at 4"
  :pointer_loop(1, 2)                  => "pointer-loop the pointer at offset 1 loops back to the directory at offset 2"
  :overlap(1, 2)                       => "overlap the pointer at offset 1 leads to offset 2, which another part of the file already uses"
  :bad_pointer(1, "has a size of 0")   => "bad-pointer the pointer at offset 1 has a size of 0"
  :damaged(1, 2)                       => "damaged the part at offset 2 doesn't match the checksum in the pointer at offset 1"
  :missing_section(:credits)           => "missing-section the file has no CRED section"
  :bad_section(:color, "is cut short") => "bad-section the COLR section is cut short"
}
