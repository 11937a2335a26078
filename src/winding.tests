import ./drawing_model { Commands }
import ./samples { outlines_in }

fn paths_of(data: [Str]) -> List<List<Outline>> { data.map(outlines_in) }

test "a path that winds against the first is reversed, with its outlines in order" {
  against = "M0 0V9Q5 12 9 9C9 6 8 3 9 0z M2 2h1v1z"
  reverse = "M9 0C8 3 9 6 9 9Q5 12 0 9V0z M3 3v-1h-1z"
  expect aligned(paths_of(["M0 0h1v1z", against, "M5 5h1v1z"]))
    == paths_of(["M0 0h1v1z", reverse, "M5 5h1v1z"])
  expect aligned(paths_of([against, "M0 0h1v1z"])) == paths_of([against, "M1 1V0H0z"])
}

test "a path with no net area sets no direction, and is never reversed" {
  flat = each("", "M0 0h5", "M0 0L4 4V0L0 4z", "M0 0h1v1z M5 5v1h1z")
  expect aligned(paths_of([flat, "M0 0v1h1z", flat, "M0 0h1v1z"]))
    == paths_of([flat, "M0 0v1h1z", flat, "M1 1V0H0z"])
}

test "the net area is exact, and counts what a curve bulges by" {
  // The first one's ends run counterclockwise, and its curve the other way round more.
  clockwise = each("M0 0Q5 -9 10 0L5 -1z", "M99999 99999h1e-9v1e-9z")
  expect aligned(paths_of(["M0 0h1v1z", clockwise])) == paths_of(["M0 0h1v1z", clockwise])
  expect aligned(paths_of([clockwise, "M0 0v1h1z"])) == paths_of([clockwise, "M1 1H0V0z"])
}

type Drawings = List<Commands> where it.size <= 4

test "no two paths are left winding opposite ways, and each is whole" (drawings: Drawings) {
  paths = drawings.map(commands => outlines_in(drawing_model.path_data(commands)))
  found = aligned(paths)
  var signs = List<i128>()
  for i, before in paths {
    after = found[i]
    expect after == before or after.map(reversed) == before
    expect after.sum(net_area).abs() == before.sum(net_area).abs()
    signs.push(after.sum(net_area).sign())
  }

  expect found.size == paths.size and not (signs.has(1) and signs.has(-1))
}
