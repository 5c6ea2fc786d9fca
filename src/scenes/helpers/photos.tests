// The files that the scenes upload.
import /share/plate { Pointer }
import /src/plates { Builder, Photo }

// The pixels of such a file are easy to find on the disk.
pub fn marked_file() -> List<u8> { Photo { pixels: copy "mark".repeat(900).bytes }.file() }

pub fn rival_file() -> List<u8> { Photo { pixels: List.filled(3_600, u8(7)) }.file() }

pub fn damaged_at(offset: Size) -> List<u8> {
  var file = Photo {}.file()
  file[offset] ^= 1
  file
}

// The file with another byte in its padding, which no checksum covers.
pub fn changed(file: [u8]) -> List<u8> { concat([file[..file.size - 1], "!"]) }

// Returns a good file, and the pointers to its 150 strips of pixels. A directory follows each
// strip, so that they take three requests of up to 64 ranges. The root lists them from last to
// first.
pub fn striped_file() -> (List<u8>, List<Pointer>) {
  photo = Photo {}
  var builder = Builder(), strips = List<Pointer>()
  var pointers = photo.add_descriptions(edit builder)
  for pixels in photo.pixels.chunks(24) {
    strip = builder.add(:pixels, pixels)
    strips.push(strip)
    pointers.push(builder.add_directory([strip]))
  }

  (builder.finish(pointers.reversed()), strips)
}

// A good file whose pixels take several of the server's chunks of 64 KiB. They begin at offset 306.
pub fn master(mark: Str = "mark") -> List<u8> {
  Photo { dimensions: plates.dimensions(400, 250), pixels: copy mark.repeat(75_000).bytes }.file()
}

// The smallest good file that the default policy takes.
pub fn full_size(space: Str = "sRGB") -> List<u8> {
  Photo {
    dimensions: plates.dimensions(1_000, 1_000, channels: 1),
    color: plates.color(space, channels: 1),
    pixels: List.filled(1_000_000, u8(7)),
  }.file()
}
