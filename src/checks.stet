// The site's checks. Each looks only at the sections that it needs, and changes nothing.
import /share/plate { Kind }
import ./evidence { Color, Dimensions, Evidence, Label }
import ./policy { Policy }

pub table Check | needs: List<Kind> {
  dimensions    | [:dimensions]
  shape         | [:dimensions]
  depth         | [:dimensions]
  pixels        | [:dimensions]
  color         | [:color]
  channels      | [:dimensions, :color]
  credits       | [:credits]
  preview       | [:preview]
}

// What it takes to pass each check, as README.md words it. It's false if a section is unread.
pub spec fn passes(check: Check, policy: Policy, image: Evidence) -> Bool {
  match check {
    :dimensions => image.dimensions is some(size)
      and policy.min_side <= size.width <= policy.max_side
      and policy.min_side <= size.height <= policy.max_side
    :shape => image.dimensions is some(size)
      and size.width <= size.height * policy.max_aspect_ratio
      and size.height <= size.width * policy.max_aspect_ratio
    :depth => image.dimensions is some(size) and policy.bit_depths.bits.has(size.bits)
    :pixels => image.dimensions is some(size)
      and 0 <= 8 * image.pixel_bytes - size.width * size.height * size.channels * size.bits < 8
    :color => image.color is some(color) and policy.color_spaces.has(color.space)
    :channels => image.dimensions is some(size)
      and image.color is some(color)
      and size.channels == color.channels
    :credits => image.credits is some(credits)
      and every field in policy.required_credits { credits.has(field) }
    :preview => image.preview_contrast is some(contrast) and contrast >= policy.min_preview_contrast
  }
}

// Returns what the photographer is told if the image fails this check, or none if it passes.
pub fn Check.problem(self, policy: Policy, image: Evidence) -> Text? {
  claim (result is none) == passes(self, policy, image)

  match self {
    :dimensions => side_problem(policy, known(image.dimensions))
    :shape => shape_problem(policy, known(image.dimensions))
    :depth => depth_problem(policy, known(image.dimensions))
    :pixels => pixel_problem(known(image.dimensions), image.pixel_bytes)
    :color => color_problem(policy, known(image.color))
    :channels => channel_problem(known(image.dimensions), known(image.color))
    :credits => credit_problem(policy, known(image.credits))
    :preview => preview_problem(policy, known(image.preview_contrast))
  }
}

fn known<T: Copy>(section: T?) -> T {
  section else panic("a check's sections are read before it runs")
}

fn side_problem(policy: Policy, size: Dimensions) -> Text? {
  Dimensions { width, height, .. } = size
  if min(width, height) >= policy.min_side and max(width, height) <= policy.max_side { return none }
  "the image is {width}x{height}, but each side must be {policy.min_side} to {policy.max_side} pixels"
}

fn shape_problem(policy: Policy, size: Dimensions) -> Text? {
  Dimensions { width, height, .. } = size
  if max(width, height) <= Int(min(width, height)) * policy.max_aspect_ratio { return none }
  "the image is {width}x{height}, but its long side may be at most {policy.max_aspect_ratio} times its short side"
}

fn depth_problem(policy: Policy, size: Dimensions) -> Text? {
  if policy.bit_depths.bits.has(size.bits) { return none }
  accepted = policy.bit_depths.bits.map(bits => "{bits}").join(", ")
  "the image has {size.bits} bits per channel, but the site takes {accepted}"
}

fn pixel_problem(size: Dimensions, pixel_bytes: Size) -> Text? {
  needed = (i128(size.width) * size.height * size.channels * size.bits + 7) / 8
  if needed == pixel_bytes { return none }
  "the image needs {needed} bytes of pixels, but the file has {pixel_bytes}"
}

fn color_problem(policy: Policy, color: Color) -> Text? {
  if policy.color_spaces.has(color.space) { return none }
  "the color space is {color.space}, but the site takes {policy.color_spaces.join(", ")}"
}

fn channel_problem(size: Dimensions, color: Color) -> Text? {
  if size.channels == color.channels { return none }
  "the image's channel count is {size.channels}, but its color description is for {color.channels}"
}

fn credit_problem(policy: Policy, credits: [Label]) -> Text? {
  absent = try policy.required_credits.first_where(field => not credits.has(field))
  "the credits don't give the {absent}"
}

fn preview_problem(policy: Policy, contrast: u8) -> Text? {
  if contrast >= policy.min_preview_contrast { return none }
  "the preview looks blank: its grays differ by {contrast}, but must by at least {policy.min_preview_contrast}"
}
