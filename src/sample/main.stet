// Writes a plate of any size, to try the server with. Like a camera, it puts the pixels first, so a
// server that read the file in order would learn about it last.
import cli
import crc
import file_changes { Writer }
import /share/plate { Kind, Pointer }

type Side = u32 where 1 <= it <= 1_000_000
type SpaceName = Text where it.size <= 255
type Flaw = loop_back | outside

// Writes a sample plate, which is a gradient with three channels of 16 bits.
data Options {
  file: cli.File,
  width: Side = 6_000,
  height: Side = 4_000,
  color: SpaceName = "sRGB",  // the color space's name
  creator: Text = "Ann",
  flaw: Flaw?,  // adds a bad pointer
}

Options is cli.Cli { file as "FILE", flaw as "--flaw" }

const channels: u8 = 3
const bits: u8 = 16
const preview_side: u16 = 256

fn main() {
  options = cli.read<Options>("sample")
  file_changes.save_by_writer(options.file.path(), out => write_plate(edit out, options))
}

fn write_plate(edit out: Writer, options: Options) {
  out.add(List.filled(plate.header_size, u8(0)))
  pixels = add_pixels(edit out, options.width, options.height)
  color = add(edit out, :color, color_description(options.color))
  credits = add(edit out, :credits, "creator={options.creator}\ncopyright=All rights reserved\n")
  details = add_directory(edit out, [color, credits])
  preview = add(edit out, :preview, gradient_preview())
  sides = concat([options.width.be_bytes(), options.height.be_bytes(), [channels, bits]])
  var entries: List<Pointer> = [pixels, details, preview, add(edit out, :dimensions, sides)]

  if options.flaw is some(flaw) {
    root_offset = u64(out.position())
    offset = match flaw {
      :loop_back => root_offset
      :outside => root_offset + 1_000
    }

    entries.push(Pointer { kind: :directory, offset, size: plate.pointer_size, checksum: 0 })
  }

  root = add_directory(edit out, entries)
  out.rewrite(0, plate.header(root))
}

fn add(edit out: Writer, kind: Kind, bytes: [u8]) -> Pointer {
  offset = u64(out.position())
  out.add(bytes)
  Pointer { kind, offset, size: u64(bytes.size), checksum: crc.crc32(0, bytes) }
}

fn add_directory(edit out: Writer, pointers: [Pointer]) -> Pointer {
  add(edit out, :directory, pointers.flat_map(pointer => pointer.encode()))
}

// Every row is the same, and goes from black to white.
fn add_pixels(edit out: Writer, width: Side, height: Side) -> Pointer {
  var row = List<u8>()
  for x in 0..Int(width) {
    for _ in 0..channels { row.put_be16(u16(x * 65_536 / width)) }
  }

  offset = u64(out.position())
  var checksum: u32 = 0
  for _ in 0..height {
    out.add(row)
    checksum = crc.crc32(checksum, row)
  }

  Pointer { kind: :pixels, offset, size: u64(row.size * height), checksum }
}

fn color_description(space: SpaceName) -> List<u8> {
  var bytes = concat([[channels, u8(space.size)], space])
  for level in 0..1_024 { bytes.put_be16(u16(level * 64)) }
  bytes
}

fn gradient_preview() -> List<u8> {
  row = List.filled_by(preview_side, x => u8(x))
  var bytes = concat([preview_side.be_bytes(), preview_side.be_bytes()])
  for _ in 0..preview_side { bytes.extend(row) }
  bytes
}
