// What the site accepts. The operator can change any of it in a JSON file.
import json { Json }
import ./evidence { Label }

pub data Policy is Json {
  max_file_bytes: Size = 16 << 30,
  min_side: u32 = 1_000,
  max_side: u32 = 100_000,
  max_aspect_ratio: u16 = 4,  // how many times the long side may hold the short one
  bit_depths: Depths = Depths { bits: [8, 16] },
  color_spaces: List<Label> = ["sRGB", "Adobe RGB", "Display P3", "ProPhoto RGB", "Gray"],
  required_credits: List<Label> = ["creator", "copyright"],
  min_preview_contrast: u8 = 16,
  keep_seconds: Size = 86_400,  // how long an upload that was cut off can be resumed
  max_kept_bytes: Size = 64 << 30,
} where min_side <= max_side, "min_side is above max_side"

// JSON would read a bare `List<u8>` only from base64. A policy that's written that way still loads.
pub data Depths { bits: List<u8> }

pub type WrittenDepths = numbers(List<Int>) | base64(List<u8>)
pub WrittenDepths is Json { tag = :untagged }

pub Depths is StandIn {
  rejection = "must be a list of numbers from 0 to 255"

  fn stand_in(self) -> WrittenDepths { :numbers(@bits.map(depth => Int(depth))) }

  fn from_stand_in(take written: WrittenDepths) -> Depths? {
    match written {
      :numbers(numbers) => {
        bits = numbers.filter_map(number => u8.of(number))
        if bits.size == numbers.size { Depths { bits } } else { none }
      }
      :base64(bits) => Depths { bits }
    }
  }
}

expect json.decode<Policy>(
  each(`{"bit_depths": [8, 12]}`, `{"bit_depths": "CAw="}`)
).bit_depths.bits == [8, 12]

expect json.try_decode<Policy>(each(`{"bit_depths": [8, 256]}`, `{"bit_depths": [-1]}`)) is none
