import ./samples { Sketch, pack_of }
import ./snap
import ./source

test "a listing reads back as the same icon" (sketches: List<Sketch<Point>>) {
  original = pack_of(sketches.map(sketch => sketch.outline(point => point)))
  expect source.read_icons(text(original)).map(icon => snap.snap_icon(icon, original.grid))
    == original.icons
}
