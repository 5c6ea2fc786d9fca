import codec

fn at(seconds: Int) -> Moment { Moment.from_seconds(seconds) }

fn id_for(name: Str) -> DraftId { codec.hex(name).pad_end(32, '0') }

fn ids(names: [Str]) -> List<DraftId> { names.map(name => id_for(name)) }

fn kept(name: Str, size: Size, seconds: Int) -> Kept {
  offer = Offer { name, size, digest: "0".repeat(64) }
  Kept { offer, id: id_for(name), last_byte_at: at(seconds) }
}

const small = Policy { keep_seconds: 60, max_kept_bytes: 100 }

test "the oldest last bytes go first, even if they're the latest to be cut off" {
  var shelf = Shelf(small, [kept("c", 40, 3), kept("b", 50, 2), kept("a", 10, 1)])
  expect shelf.trim(at(9)) == []
  expect shelf.keep(kept("old", 1, 0), at(9)) == ids(["old"])
  expect shelf.keep(kept("tied", 20, 2), at(9)) == ids(["a", "b"])
}

test "one that's too large or has expired isn't kept, and displaces nothing" {
  var shelf = Shelf(small, [kept("a", 100, 50)])
  expect shelf.keep(each(kept("b", 101, 60), kept("b", 100, 0)), at(60)) == ids(["b"])
}

test "one that doesn't fit beside the newer ones isn't kept, and displaces no older one" {
  var shelf = Shelf(small, [kept("a", 10, 1), kept("c", 60, 3)])
  expect shelf.keep(kept("b", 41, 2), at(9)) == ids(["b"])
  expect shelf.keep(kept("b", 40, 2), at(9)) == ids(["a"])
}

test "with no time to keep them, nothing is kept, even if the clock has gone back" {
  var shelf = Shelf(Policy { keep_seconds: 0 }, [])
  expect shelf.keep(kept("a", 1, 100), at(each(0, 100, 101))) == ids(["a"])
}

test "the largest limits keep the largest uploads" {
  var shelf = Shelf(Policy { keep_seconds: 1 << 56, max_kept_bytes: 1 << 56 }, [])
  expect shelf.keep(kept("a", 1 << 56, 0), at(100_000_000_000)) == []
  expect shelf.keep(kept("b", 1 << 56, 1), at(100_000_000_000)) == ids(["a"])
}

test "an upload that has expired isn't resumed, though it hasn't been removed yet" {
  upload = kept("a", 1, 0)
  var shelf = Shelf(small, [upload])
  (seconds, id) = each((59, "a"), (60, "new"))
  expect shelf.begin(upload.offer, id_for("new"), at(seconds)) == id_for(id)
}
