// The digest that an offer gives for its file.
import codec
import io
import sha256 { Sha256 }
import tasks

const chunk_size = 256 << 10

// A whole file's SHA-256, in lowercase hex.
pub type Digest = Text where it.size == 64 and it.bytes.all(c => c is '0'..='9' | 'a'..='f')

pub spec fn is_digest_of(digest: Digest, contents: [u8]) -> Bool {
  digest.bytes == codec.hex_of(sha256.sha256_of(contents))
}

// Reads the whole file, and lets other tasks run meanwhile.
pub fn digest_of(file: io.File) -> Digest {
  claim never uses files except [files.read]
  claim every contents: List<u8> {
    if succeeds and io.holds(file.name, contents) { is_digest_of(result, contents) }
  }

  size = file.size()
  var hash = Sha256.new(), done = 0
  spec var hashed = List<u8>()
  while done < size {
    invariant hash.has_input(hashed) and hashed.size == done and done <= size
    invariant every contents: List<u8> {
      if io.holds(file.name, contents) { size == contents.size and hashed == contents[..done] }
    }

    if not tasks.yield_now() { fail file.error(:canceled) }
    bytes = file.read_exact(done, min(chunk_size, size - done)) else fail file.error(:changed)
    hash.add(bytes)
    spec hashed = hashed + bytes
    done += bytes.size
  }

  codec.hex(hash.digest())
}
