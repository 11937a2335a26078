// How `write` refuses a source that has a mistake.
import server/scenarios { CommandResult, read_file, read_file_bytes, run_command, write_file }
import ./main { earlier, refusal, stairs, with_tool, write_svg }
import ./samples

// Text sources

test "a mistake in the source leaves the earlier pack alone" with scenarios {
  with_tool(() => {
    write_file("in", "icon a 24\nM0 0 L1")
    expect run_command("write in -o out") == refusal(1, "in:2:8: expected a number")
    write_file("in", "icon a 24\nM0 0 H4000")
    expect run_command("write in -o out")
      == refusal(1, "in: a: a point is outside -32768 to 32767 cells on this grid")
    write_file("in", [0xff])
    expect run_command("write in -o out") == refusal(1, "in: it isn't UTF-8 text")
    expect read_file("out") == earlier
  })
}

// Its lines all overlap, so it would gain just over 100,000 corners.
fn fan() -> Text {
  paths =
    List.filled_by(317, i => "M{2 * i}e-2 {1000 + 7 * i}e-3L{2000 - 2 * i}e-2 {8000 - 7 * i}e-3V0z")

  "icon fan 24\n{paths.join("\n")}"
}

const too_many_corners = "in: fan: keeping its shared edges shut takes over 100,000 corners"

test "an icon that would gain too many corners is refused by name" with scenarios {
  with_tool(() => {
    write_file("in", "{stairs}{fan()}")
    expect run_command("write in -o out") == refusal(1, too_many_corners)
    expect read_file("out") == earlier
  })
}

test "a mistake in reading is named before too many corners, and those before a point out of range"
    with scenarios {
  (far, cut) = ("icon far 24 M0 0H9000V9z\n", "icon cut 24 M0 0L1 z\n")
  with_tool(() => {
    write_file("in", far + cut)
    expect run_command("write in -o out") == refusal(1, "in:2:20: expected a number")
    write_file("in", "{fan()}\n{cut}")
    expect run_command("write in -o out") == refusal(1, "in:319:20: expected a number")
    write_file("in", far + fan())
    expect run_command("write in -o out") == refusal(1, too_many_corners)
  })
}

// SVG files

test "a filled rect that shows is refused" with scenarios {
  with_tool(() => {
    write_svg(
      "clear.svg",
      """
        <rect width='24' height='24' fill='transparent'/>
        <path d='M8 5v14l11-7z'/>
        """,
    )

    write_svg("tile.svg", "<rect width='24' height='24' fill='white'/><path d='M8 5v14l11-7z'/>")
    expect run_command("write clear.svg tile.svg --out icons.pack")
      == refusal(1, "tile.svg:1:62: a `rect` element here isn't supported")
    expect read_file_bytes("icons.pack") is none
  })
}

test "a hidden layer's transform is refused if a path in it shows" with scenarios {
  with_tool(() => {
    shown = "<path visibility='visible' d='M2 2h4v4z'/>"
    write_svg("layer.svg", "\n<g visibility='hidden' transform='scale(2)'>\n{shown}</g>")
    expect run_command("write layer.svg --out out")
      == refusal(1, "layer.svg:2:1: the property `transform` isn't supported")
  })
}

test "what a filter or an animation would show is refused" with scenarios {
  with_tool(() => {
    flood = "<defs><filter id='f'><feFlood/></filter></defs>"
    write_svg("flood.svg", "{flood}\n<rect fill='none' filter='url(#f)' width='24' height='24'/>")
    expect run_command("write flood.svg --out out")
      == refusal(1, "flood.svg:2:1: the property `filter` isn't supported")

    fade = "<animate attributeName='opacity' to='1' dur='1s' fill='freeze'/>"
    write_svg("fade.svg", "<path opacity='0' d='M0 0h4v4z'>\n{fade}</path>")
    expect run_command("write fade.svg --out out")
      == refusal(1, "fade.svg:2:1: a `animate` element isn't supported")
    expect read_file("out") == earlier
  })
}

test "pasted markup with an odd space in a tag is refused" with scenarios {
  space = each("\u{a0}", "\u{200b}", "\u{3000}")
  rest = each("d='M12 12h8v8z'", "fill='none' d='M0 0h24v24H0z'")
  with_tool(() => {
    write_svg("pasted.svg", "<path d='M2 2h8v8z'/><path {space}{rest}/>")
    expect run_command("write pasted.svg --out out")
      == refusal(1, "pasted.svg:1:89: bad XML: expected `>`")
    expect read_file("out") == earlier
  })
}

test "a file that starts with a broken declaration is refused" with scenarios {
  (start, problem) = each(
    ("<?xml version='1.0' encoding=?>", "1:30: bad XML: expected `\"`"),
    ("<!DOCTYPE>", "1:10: bad XML: expected a space"),
  )

  with_tool(() => {
    write_file("b.svg", start + samples.svg_file("0 0 24 24", ""))
    expect run_command("write b.svg --out out") == refusal(1, "b.svg:{problem}")
  })
}

// Several sources

test "every source with a mistake has its line, whichever step finds it" with scenarios {
  with_tool(() => {
    write_file("far", "icon far 24 M0 0H4000")
    write_file("cut", "icon cut 24 M0")
    write_file("again", "icon b 24\nicon a 24")
    write_file("recut", "icon cut 24")
    stderr = """
      iconpath: far: far: a point is outside -32768 to 32767 cells on this grid
      iconpath: cut:1:15: expected a number
      iconpath: again:2:6: there's already an icon named a
      iconpath: recut:1:6: there's already an icon named cut

      """
    expect run_command("write far cut in again recut -o out")
      == CommandResult { exit_code: 1, stderr }
    expect run_command("write x far cut in again recut -o out")
      == CommandResult { exit_code: 2, stderr: "iconpath: x: no such file or folder\n{stderr}" }
    expect run_command("write in in -o out")
      == refusal(1, "in:1:6: there's already an icon named a")
    expect read_file("out") == earlier
  })
}

test "every SVG file with a mistake has its line" with scenarios {
  with_tool(() => {
    path = "<path d='M2 2h4v4z'/>"
    write_svg("good.svg", path)
    write_svg("moved.svg", "\r<g transform='translate(2 2)'>{path}</g>")
    write_svg("stroked.svg", "\r\n{path}", "fill='none' stroke='black'")
    write_svg("art/a.svg", path)
    write_svg("far.svg", "<path d='M0 0H4000'/>")
    stderr = """
      iconpath: moved.svg:2:1: the property `transform` isn't supported
      iconpath: stroked.svg:2:1: the property `stroke` isn't supported
      iconpath: art/a.svg: there's already an icon named a
      iconpath: far.svg: far: a point is outside -32768 to 32767 cells on this grid

      """
    expect run_command("write in good.svg moved.svg stroked.svg art/a.svg far.svg -o out")
      == CommandResult { exit_code: 1, stderr }
    expect run_command("write art/a.svg in -o out")
      == refusal(1, "in:1:6: there's already an icon named a")
    expect read_file("out") == earlier
  })
}
