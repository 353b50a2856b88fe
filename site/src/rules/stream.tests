import ./helpers { patch }

// The ids of the patches that are reseeding this one in 2020.
fn source_ids(patches: [Patch], id: Int) -> List<Int> {
  stream = Stream.of(patches) else panic("the links make a loop")
  at = stream.position_of(id) else panic("no such patch")
  stream.sources(at, 2020).map(from => stream.patches[from].id).sorted()
}

test "seed goes down a link, and never up it or to an unlinked patch" {
  patches = [patch(1), patch(2, to: [1]), patch(3)]
  expect source_ids(patches, 1) == [2]
  expect source_ids(patches, 2).is_empty() and source_ids(patches, 3).is_empty()
}

test "seed rides past another species, and doesn't settle there" {
  patches = [patch(1, to: [2]), patch(2, species: 2, to: [3]), patch(3)]
  expect source_ids(patches, 2).is_empty() and source_ids(patches, 3) == [1]
}

test "a patch that was treated in time sends no seed, but lets others' by" {
  expect source_ids([patch(1, to: [2]), patch(2, "T", to: [3]), patch(3)], 3) == [1]
}

test "a source that arrives by two channels is listed once" {
  patches = [patch(1, to: [2, 3]), patch(2, "T", to: [4]), patch(3, "T", to: [4]), patch(4)]
  expect source_ids(patches, 4) == [1]
}

test "seed from upstream is buried too" {
  stream =
    Stream.of([patch(1, "SST", to: [2]), patch(2, "TEE"), patch(3, "TEE")]) else panic("a loop")
  expect [0, 1, 2].map(at => stream.last_seedfall(at, 2022)) == [2021, 2021, 2019]
}

test "a saved stream whose links run backward isn't loaded" {
  saved = json.encode(Stream.of([patch(1, to: [2]), patch(2)]) else panic("a loop"))
  expect json.try_decode<Stream>(saved) is not none
  expect json.try_decode<Stream>(saved.replace(`"downstream":[]`, `"downstream":[1]`)) is none
}

// Whether following links from `from` for up to `steps` can arrive at `to`.
fn can_walk(patches: [Patch], from: Int, to: Int, steps: Int) -> Bool {
  steps > 0
    and patches[from].downstream.any(next => next == to or can_walk(patches, next, to, steps - 1))
}

test "links are refused only if they make a loop, and no patch is lost" (links: List<(u8, u8)>) {
  var patches = List.filled_by(6, id => patch(id))
  for (from, to) in links[..min(links.size, 7)] { patches[from % 6].downstream.push(to % 6) }
  has_loop = patches.any(it => can_walk(patches, it.id, it.id, 6))
  match Stream.of(patches) {
    some(stream) => expect not has_loop and stream.patches.sorted_by(it => it.id) == patches
    none => expect has_loop
  }
}
