import ./corners
import ./encoder
import ./samples
import ./snap

// The report on a source, with 24 cells across each icon.
fn report_on(icons: Str) -> Text {
  designs = corners.add_to_all(samples.designs(icons), 24)
  snapped = snap.snap_pack(designs, 24)
  text(designs, snapped, comparison.compare(snapped, encoder.encode(snapped)))
}

test "every finding has a line under its own icon's name, with collapses first" {
  icons = """
    icon first 24 M0 0H5V.25L9 4H0z M1 1h.2v.2z M2 2h.2v5z
    icon fine 24 M0 0H9V9z
    icon last 48 M3 3
    """
  expect report_on(icons) == """
    icon        old bytes  new bytes  saved
    first              40         30    25%
    fine               15         13    13%
    last                9          9     0%
    whole file         70         58    17%

    first: outline 2 collapses to nothing: it's a single point
    first: outline 3 collapses to nothing: it's a straight line
    first: outline 1: (5, 0.25) merges with (5, 0)
    last: outline 1 collapses to nothing: it's a single point

    """
}

test "one finding in any icon withholds the all-clear" {
  (fine, lossy) = ("M0 0H9V9z", each("M3 3", "M0 0H5V.25L9 4H0z"))
  (a, b, c) = each((lossy, fine, fine), (fine, lossy, fine), (fine, fine, lossy))
  expect not report_on("icon a 24 {a} icon b 24 {b} icon c 24 {c}").contains("Nothing collapsed")
}

test "a source with no icons has a report" {
  expect report_on("") == """
    icon        old bytes  new bytes  saved
    whole file          6          6     0%

    Nothing collapsed.

    """
}

test "a name of more than 60 characters pushes only its own row's numbers to the right" {
  (long, longest_padded) = ("a".repeat(61), "b".repeat(60))
  icons = [long, "box", longest_padded].map(name => "icon {name} 240 M20 20h40v40h-40z").join("\n")
  expect report_on(icons).lines().first_items(5) == [
    "{"icon".pad_end(60)}  old bytes  new bytes  saved",
    "{long}         75         72     4%",
    "{"box".pad_end(60)}         17         14    17%",
    "{longest_padded}         74         71     4%",
    "{"whole file".pad_end(60)}        172        163     5%",
  ]
}

type NameSize = Int where 1 <= it <= 120

test "each row has its whole name, and no other name takes it past column 60" (
  sizes: List<NameSize>,
) {
  names = List.filled_by(sizes.size, i => "{i}".pad_end(sizes[i], '_'))
  rows = report_on(names.map(name => "icon {name} 24").join("\n")).lines()
  width = (["whole file"] + names).map(name => name.size).filter(size => size <= 60).max() else 0
  expect rows[0] == "{"icon".pad_end(width)}  old bytes  new bytes  saved"
  for i, name in names {
    bytes = "{name.size + 2}".pad_start(9)
    expect rows[i + 1] == "{name.pad_end(width)}  {bytes}  {bytes}     0%"
  }
}
