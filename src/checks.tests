fn image(width: u32, height: u32, bits: u8 = 8) -> Evidence {
  Evidence {
    pixel_bytes: 18_000_000,
    dimensions: Dimensions { width, height, channels: 3, bits },
    color: Color { space: "sRGB", channels: 3 },
    credits: ["copyright", "title", "creator"],
    preview_contrast: 16,
  }
}

const good: Evidence = image(3_000, 2_000)

fn problem(check: Check, evidence: Evidence) -> Text { check.problem(Policy {}, evidence) else "" }

expect problem(each(Check.all), good) == ""

expect problem(:dimensions, image(1_000, 100_000)) == ""
expect problem(:dimensions, image(2_000, 100_001)) != ""

expect problem(:dimensions, image(999, 2_000))
  == "the image is 999x2000, but each side must be 1000 to 100000 pixels"

expect problem(:shape, image(1_000, 4_000)) == ""

expect problem(:shape, image(4_001, 1_000))
  == "the image is 4001x1000, but its long side may be at most 4 times its short side"

expect problem(:depth, image(3_000, 2_000, bits: 12))
  == "the image has 12 bits per channel, but the site takes 8, 16"

expect problem(:pixels, image(3_000, 2_000, bits: 16))
  == "the image needs 36000000 bytes of pixels, but the file has 18000000"

expect problem(:pixels, image(u32.max_value(), u32.max_value(), bits: 255)) != ""
expect problem(:pixels, Evidence { ..image(1, 3, bits: 1), pixel_bytes: 2 }) == ""

expect problem(:color, Evidence { ..good, color: Color { space: "CMYK", channels: 3 } })
  == "the color space is CMYK, but the site takes sRGB, Adobe RGB, Display P3, ProPhoto RGB, Gray"

expect problem(:channels, Evidence { ..good, color: Color { space: "Gray", channels: 1 } })
  == "the image's channel count is 3, but its color description is for 1"

expect problem(:credits, Evidence { ..good, credits: ["creator"] })
  == "the credits don't give the copyright"

expect problem(:preview, Evidence { ..good, preview_contrast: 15 })
  == "the preview looks blank: its grays differ by 15, but must by at least 16"
