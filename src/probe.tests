import ./layout
import ./plates { Photo }

// Returns the findings, and the sections that were read for them.
fn probe(photo: Photo, history: History = Map()) -> (Findings, List<Kind>) {
  file = photo.file()
  found = layout.walk(
    file.size,
    file[..32],
    parts => parts.map(part => copy file[part.span.start..part.span.end]),
  )

  var sections = List<Kind>()
  findings = run(Policy { min_side: 10 }, found, history, part => {
    sections.push(part.kind)
    copy file[part.span.start..part.span.end]
  })

  (findings, sections)
}

test "with no history the cheapest section is first, and its other checks follow for free" {
  (findings, sections) = probe(Photo {})
  expect findings.failure is none
  expect sections == [:dimensions, :credits, :color, :preview]
  expect findings.passed
    == [:dimensions, :shape, :depth, :pixels, :credits, :color, :channels, :preview]
}

test "nothing is read after a check fails" {
  (findings, sections) = probe(Photo { dimensions: plates.dimensions(40, 30, bits: 12) })
  expect findings.failure?.check == :depth
  expect sections == [:dimensions]
}

test "a malformed section is held against the check that needed it" {
  expect probe(Photo { preview: [0] }).0.failure
    == Failure { check: :preview, rejection: :bad_section(:preview, "is cut short") }
}

test "a costly check goes first only if it fails often enough to pay for its bytes" {
  // The 10 bytes of dimensions fail once in 100 runs, so a failure costs 1,000 bytes. The preview
  // takes 204 bytes, and beats that if it fails 21 times in 100.
  var history = Map.of(Check.all, check => (check, Tally { runs: 98 }))
  history[:preview] = Tally { runs: 98, failures: 19 }
  expect probe(Photo {}, history).1 == [:dimensions, :preview, :credits, :color]

  history[:preview] = Tally { runs: 98, failures: 20 }
  expect probe(Photo {}, history).1 == [:preview, :dimensions, :credits, :color]
}

type Flaw = narrow | long | deep | short_of_pixels | cmyk | gray | anonymous | blank | garbled

fn with_flaws(flaws: [Flaw]) -> Photo {
  var photo = Photo {}
  for flaw in flaws {
    match flaw {
      :narrow => photo.dimensions = plates.dimensions(9, 20, channels: 20)
      :long => photo.dimensions = plates.dimensions(120, 10)
      :deep => photo.dimensions = plates.dimensions(40, 20, bits: 12)
      :short_of_pixels => photo.pixels.truncate(3_599)
      :cmyk => photo.color = plates.color("CMYK")
      :gray => photo.color = plates.color("Gray", channels: 1)
      :anonymous => photo.credits = copy "copyright=2027".bytes
      :blank => photo.preview = plates.preview(3)
      :garbled => photo.preview.truncate(9)
    }
  }

  photo
}

test "under any history, a photo is accepted exactly if it has no flaw" (
  flaws: [Flaw?; 2],
  tallies: [Tally; 8],
) {
  history = Map.of(Check.all, check => (check, tallies[Int(check)]))
  present = flaws.filter_map(flaw => flaw)
  (findings, sections) = probe(with_flaws(present), history)
  expect (findings.failure is none) == present.is_empty()
  expect Set.of(sections).size == sections.size
}
