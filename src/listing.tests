import ./samples { Sketch, pack_of }
import ./snap

test "a listing reads back as the same icon" (sketches: List<Sketch<Point>>) {
  original = pack_of(sketches.map(sketch => sketch.outline(point => point)))
  expect samples.designs(text(original)).map(icon => snap.snap_icon(icon, original.grid))
    == original.icons
}
