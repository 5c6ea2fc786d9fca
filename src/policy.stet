// What the site accepts. The operator can change any of it in a JSON file.
import json { Json }
import ./evidence { Label }

pub data Policy is Json {
  max_file_bytes: Size = 16 << 30,
  min_side: u32 = 1_000,
  max_side: u32 = 100_000,
  max_aspect_ratio: u16 = 4,  // how many times the long side may hold the short one
  bit_depths: Depths = Depths { bits: [8, 16] },
  color_spaces: List<Label> = ["sRGB", "Adobe RGB", "Display P3", "ProPhoto RGB", "Gray"],
  required_credits: List<Label> = ["creator", "copyright"],
  min_preview_contrast: u8 = 16,
  keep_seconds: Size = 86_400,  // how long an upload that was cut off can be resumed
  max_kept_bytes: Size = 64 << 30,
} where min_side <= max_side, "min_side is above max_side"

// JSON would read a bare `List<u8>` from a string in base64, and not from a list.
pub data Depths { bits: List<u8> }

pub Depths is StandIn {
  rejection = "must be a list of numbers from 0 to 255"

  fn stand_in(self) -> List<Int> { @bits.map(depth => Int(depth)) }

  fn from_stand_in(take numbers: List<Int>) -> Depths? {
    bits = numbers.filter_map(number => u8.of(number))
    if bits.size == numbers.size { Depths { bits } } else { none }
  }
}

expect json.decode<Policy>(`{"bit_depths": [8, 12]}`).bit_depths.bits == [8, 12]

expect json.try_decode<Policy>(
  each(`{"bit_depths": [8, 256]}`, `{"bit_depths": [-1]}`, `{"bit_depths": "CAw="}`)
) is none
