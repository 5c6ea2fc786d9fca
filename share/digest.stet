// The digest that an offer gives for its file.
import codec
import io
import sha256 { Sha256 }
import tasks

const chunk_size = 256 << 10

// A whole file's SHA-256, in lowercase hex.
pub type Digest = Text where it.size == 64 and it.bytes.all(c => c is '0'..='9' | 'a'..='f')

// Reads the whole file, and lets other tasks run meanwhile.
pub fn digest_of(file: io.File) -> Digest {
  size = file.size()
  var hash = Sha256.new(), done = 0
  while done < size {
    if not tasks.yield_now() { fail file.error(:canceled) }
    bytes = file.read_exact(done, min(chunk_size, size - done)) else fail file.error(:changed)
    hash.add(bytes)
    done += bytes.size
  }

  codec.hex(hash.digest())
}
