import ./plates { Builder, pointer }

fn walk_file(file: [u8]) -> Layout {
  walk(
    file.size,
    file.first_items(header_size),
    parts => parts.map(part => copy file[part.span.start..part.span.end]),
  )
}

// Returns a file that has a byte for each description at offsets 32 to 35, and then a root
// directory, which begins with these pointers.
fn file_with(pointers: [Pointer]) -> List<u8> {
  var builder = Builder()
  described = descriptions.map(kind => builder.add(kind, "x"))
  builder.finish(pointers + described)
}

test "sections are found through directories at any depth" {
  var builder = Builder()
  inner = descriptions.map(kind => builder.add(kind, "x"))
  var directory = builder.add_directory(inner)
  for _ in 0..50 { directory = builder.add_directory([directory]) }
  pixels = builder.add(:pixels, "abc")

  layout = walk_file(builder.finish([directory, pixels]))
  expect layout.parts.size == 57
  expect layout.find(:color)?.span == Span { start: 33, end: 34 }
  expect layout.find(:color)?.pointer_at == 60
}

test "a pointer that leads outside the file is named" {
  end = u64(file_with([pointer(:pixels, 0, 0)]).size)
  top = u64.max_value()
  (offset, size) =
    each((end, u64(1)), (end - 1, u64(2)), (end + 1, u64(0)), (top, u64(2)), (u64(40), top))
  file = file_with([pointer(each(Kind.all), offset, size)])
  expect walk_file(file) fails e and e == :pointer_outside(36, offset, size, 156)
}

test "a directory that points to itself is a loop" {
  expect walk_file(file_with([pointer(:directory, 36, 120)])) fails :pointer_loop(36, 36)
  expect walk_file(file_with([pointer(:directory, 60, 24)])) fails :pointer_loop(36, 36)
}

test "a directory that takes in the header is a loop" {
  expect walk_file(file_with([pointer(:directory, 8, 48)])) fails :pointer_loop(36, 36)
  expect walk_file(file_with([pointer(:directory, 8, 24)])) fails :pointer_loop(36, 0)
}

test "a loop through several directories names the pointer that closes it" {
  var builder = Builder()
  third = builder.add_directory([pointer(:directory, 80, 24)])
  second = builder.add_directory([third])
  first = builder.add_directory([second])
  expect first.offset == 80
  expect walk_file(builder.finish([first])) fails :pointer_loop(32, 80)
}

test "two ways to one directory are an overlap, and not a loop" {
  var builder = Builder()
  pixels = builder.add(:pixels, "x")
  twice = builder.add_directory([pixels])
  expect walk_file(builder.finish([twice, twice])) fails :overlap(81, 33)
}

expect walk_file(file_with([pointer(:pixels, 31, 1)])) fails :overlap(36, 31)
expect walk_file(file_with([pointer(:pixels, 35, 2)])) fails :overlap(36, 36)
expect walk_file(file_with([pointer(:pixels, 33, 1)])) fails :overlap(84, 33)
expect walk_file(file_with([pointer(:pixels, 32, 0)])) fails :bad_pointer(36, "has a size of 0")
expect walk_file(file_with([pointer(:directory, 32, 4)])) fails :bad_pointer(36, _)
expect walk_file(plate.header(pointer(:pixels, 0, 1))) fails :bad_pointer(8, _)
expect walk_file("GIF89a".repeat(9)) fails :not_a_plate
expect walk_file(plate.magic) fails :not_a_plate

test "a file has exactly one of each description" {
  kind = each(descriptions)
  var builder = Builder()
  others = descriptions.filter(other => other != kind).map(other => builder.add(other, "x"))
  expect walk_file(builder.finish(others)) fails e and e == :missing_section(kind)

  twins = [builder.add(kind, "a"), builder.add(kind, "b")]
  expect walk_file(builder.finish(twins)) fails :bad_pointer(_, problem)
    and problem == "leads to a second {kind.tag} section"
}

test "a description may take 1 MiB" {
  var builder = Builder()
  largest = descriptions.map(kind => builder.add(kind, List.filled(1 << 20, u8(0))))
  expect walk_file(builder.finish(largest)).parts.size == 5

  too_large = builder.add(:color, List.filled((1 << 20) + 1, u8(0)))
  expect walk_file(builder.finish([too_large])) fails :bad_pointer(_, problem)
    and problem.contains("over")
}

test "a directory with too many pointers is refused before it's read" {
  header = plate.header(pointer(:directory, 32, 10_001 * 24))
  expect walk(1 << 20, header, _ => panic("it was read")) fails :bad_pointer(
    8,
    "takes the file past 10000 pointers",
  )
}

// ## Any graph of directories, against a plain model

// A file has four directories of three pointers each, and the first is the root. A pointer leads to
// a directory, to the header's pointer, past the end, or to a byte of its own.
type Slot = Int where 0 <= it < 4
type Link = directory(Slot) | header | outside | leaf
type Graph = [[Link; 3]; 4]

const graph_file_size = 400

fn slot_offset(slot: Int) -> Size { 32 + 72 * slot }

fn graph_file(graph: Graph) -> List<u8> {
  var file = plate.header(pointer(:directory, 32, 72))
  for slot, links in graph {
    for index, link in links {
      target = match link {
        :directory(other) => pointer(:directory, u64(slot_offset(other)), 72)
        :header => pointer(:directory, 8, 24)
        :outside => pointer(:pixels, graph_file_size, 1)
        :leaf => pointer(:pixels, u64(slot_offset(4) + 3 * slot + index), 1)
      }

      file.extend(target.encode())
    }
  }

  file.grow_to(graph_file_size, 0)
  file
}

// Every slot at the end of a path from `slot` with up to `steps` pointers, once for each such path.
fn reached(graph: Graph, slot: Slot, steps: Int) -> List<Slot> {
  var slots: List<Slot> = [slot]
  for link in graph[slot] {
    if steps > 0 and link is :directory(other) { slots.append(reached(graph, other, steps - 1)) }
  }

  slots
}

fn link_at(graph: Graph, at: Size) -> (Slot, Link) {
  expect (at - 32) % 24 == 0
  slot = Slot((at - 32) / 72)
  expect reached(graph, 0, 4).has(slot)
  (slot, graph[slot][(at - 32) % 72 / 24])
}

fn rejection_of(file: [u8]) -> Rejection {
  _ = walk_file(file) catch e { return e }
  panic("the file was accepted")
}

test "only a tree gets through, and a rejection names a pointer with that fault" (graph: Graph) {
  slots = reached(graph, 0, 4)
  is_tree = Set.of(slots).size == slots.size
    and not slots.any(slot => graph[slot].any(link => link is :header | :outside))

  // These files have no descriptions, which is noticed only once every pointer has been followed.
  rejection = rejection_of(graph_file(graph))
  expect (rejection is :missing_section(_)) == is_tree
  match rejection {
    :missing_section(_) => {}
    :pointer_outside(at, _, _, _) => expect link_at(graph, at).1 == :outside
    :pointer_loop(at, 0) => expect link_at(graph, at).1 == :header
    :pointer_loop(at, directory) => {
      (slot, :directory(target)) = link_at(graph, at) else panic("that's no directory")
      expect slot_offset(target) == directory and reached(graph, target, 4).has(slot)
    }
    :overlap(at, _) => {
      (_, :directory(target)) = link_at(graph, at) else panic("that's no directory")
      expect Set.of(slots).keys().sum(slot => graph[slot].count(link => link == :directory(target)))
        > 1
    }
    else => panic("no other fault is possible")
  }
}
