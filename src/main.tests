// These tests run the real main, with the real C library, on a simulated machine.
import file_details
import server/scenarios {
  CommandResult, check_all_or_nothing, read_file, read_file_bytes, run_command, start_command,
  write_file,
}
import ./drawing_model { Commands }
import ./samples { bytes_of }

const stairs = "icon a 24\nM0 0h3v2h3v2h3v2H0z\n"
const earlier = "ICP1 and the rest of an old pack"

fn with_tool(scene: fn()) {
  scenarios.run(main, autostart: false, files: [("in", stairs), ("out", earlier)], scene)
}

fn write_svg(file: Str, body: Str, attributes: Str = "", view_box: Str = "0 0 24 24") {
  write_file(file, samples.svg_file(view_box, body, attributes))
}

fn refusal(exit_code: Int, message: Str) -> CommandResult {
  CommandResult { exit_code, stderr: "iconpath: {message}\n" }
}

test "write saves the new encoding, and compares its size" with scenarios {
  with_tool(() => {
    stdout = """
      icon        old bytes  new bytes  saved
      a                  27         14    48%
      whole file         33         20    39%

      Nothing collapsed.

      """
    expect run_command("write in --out out --grid 24") == CommandResult { stdout }
    expect read_file_bytes("out") == bytes_of("08 0000  48 06  50 04  83 01  48 11")
  })
}

test "what collapses on a coarse grid is reported, and still written" with scenarios {
  with_tool(() => {
    write_file("in", "icon a 24 M1 1h.2v9H1z\nicon b 24 M0 0h9v9z M2 2h.2v.2z")
    coarse = run_command("write in -o out -g 24")
    expect coarse.exit_code == 0 and read_file_bytes("out") != earlier.bytes
    expect coarse.stdout.lines().last_items(2) == [
      "a: outline 1 collapses to nothing: it's a straight line",
      "b: outline 2 collapses to nothing: it's a single point",
    ]
    expect run_command("write in -o out").stdout.ends_with("\nNothing collapsed.\n")
  })
}

test "show prints the snapped points, with shared and mirrored ones intact" with scenarios {
  with_tool(() => {
    write_file("in", "icon a 24 M12 .5Q2.5 4 2.5 9.5H12z m0 0q9.5 3.5 9.5 9h-9.5z")
    expect run_command("write in -o out -g 24").exit_code == 0
    expect run_command("show out") == CommandResult {
      stdout: "icon a 24\nM12 0 Q2 4 2 10 L12 10 Z\nM12 0 Q22 4 22 10 L12 10 Z\n",
    }
  })
}

test "the pack has every icon in order, each scaled from its own width to the grid" with scenarios {
  with_tool(() => {
    write_file("in", "icon z 24 M0 0H24V6z\nicon blank 1\nicon a 2.5 M0 0H1V2.5z M1 1H2V2z")
    expect run_command("write in -o out -g 20").exit_code == 0
    stdout = """
      icon z 20
      M0 0 L20 0 L20 5 Z
      icon blank 20
      icon a 20
      M0 0 L8 0 L8 20 Z
      M8 8 L16 8 L16 16 Z

      """
    expect run_command("show out") == CommandResult { stdout }
    expect run_command("write in -o out").exit_code == 0
    expect run_command("show out").stdout.starts_with("icon z 240\nM0 0 L240 0 L240 60 Z\n")
  })
}

test "a comment hides no icons in a source whose lines end with CR" with scenarios {
  with_tool(() => {
    write_file("in", "# A set\ricon a 24\rM0 0H9V9z\r")
    expect run_command("write in -o out -g 24").exit_code == 0
    expect run_command("show out") == CommandResult { stdout: "icon a 24\nM0 0 L9 0 L9 9 Z\n" }
  })
}

test "a slanted edge that's shared in part stays shut" with scenarios {
  with_tool(() => {
    write_file("in", "icon roof 24\nM2 2L22 9V2z M2 2L7 3.75V12H2z\n")
    stdout = """
      icon        old bytes  new bytes  saved
      roof               38         28    26%
      whole file         45         35    22%

      Nothing collapsed.

      """
    expect run_command("write in -o out") == CommandResult { stdout }
    expect run_command("show out").stdout
      == "icon roof 240\nM20 20 L70 38 L220 90 L220 20 Z\nM20 20 L70 38 L70 120 L20 120 Z\n"
  })
}

test "a corner hides no lost symmetry, and a straight curve still parts" with scenarios {
  with_tool(() => {
    icons = """
      icon tent 24
      M7.43 5.1l1.23 3h-2.46z M7.84 6.1L8.25 7.1H10V6.1z
      icon curved 24
      M2 2L22 9V2z M2 2Q4 2.7 7 3.75V12H2z
      """
    write_file("in", icons)
    expect run_command("write in -o out").stdout.lines() == [
      "icon        old bytes  new bytes  saved",
      "tent               46         28    39%",
      "curved             38         32    15%",
      "whole file         91         67    26%",
      "",
      "tent: outline 1: left and right no longer match, as its middle is between grid lines",
      "curved: outline 2: the edge from (2, 2) to (7, 3.75) parts from the edge from (2, 2) to "
        + "(22, 9) of outline 1",
    ]
    expect run_command("show out").stdout.starts_with(
      "icon tent 240\nM74 51 L78 61 L82 71 L87 81 L62 81 Z\nM78 61 L82 71 L100 71 L100 61 Z\n"
    )
  })
}

test "SVG files and text sources are packed together, in order" with scenarios {
  with_tool(() => {
    write_file(
      "art/sign.svg",
      """
        <?xml version="1.0" encoding="UTF-8"?>
        <!-- exported -->
        <svg xmlns="http://www.w3.org/2000/svg" xmlns:ed="http://example.org/editor"
          width="48px" height="48px" viewBox="0 0 24 24">
          <title>Sign &amp; post</title>
          <ed:guide at="3"/>
          <defs><path id="spare" d="M1 1h2v2z"/></defs>
          <path fill="none" d="M0 0h24v24H0z"/>
          <g fill="#2e3436">
            <path d="m 4 4 h 16 v 8 h -16 z m 2 2 v 2 h 3 v -2 z m 0 0"/>
            <path d='m 11 10 v 10 q 1 2 2 0 v -10 z M2 21v2h4z'/>
          </g>
          <g style="display: none"><circle cx="5" cy="5" r="2"/></g>
        </svg>
        """,
    )
    write_file(
      "more.txt",
      """
        icon box 24
        M2 2h4v4h-4z M9 9
        """,
    )
    write_file(
      "roof.svg",
      """
        <svg xmlns="http://www.w3.org/2000/svg" width="24" height="24px" fill="none">
          <path fill="black" d="M2 2L22 9V2z"/>
          <path d="M1 1h5v5z"/>
          <path fill="none" style="fill:red;stroke:none" d="M2 2L7 3.75V12H2z"/>
        </svg>
        """,
    )
    stdout = """
      icon        old bytes  new bytes  saved
      roof               38         29    23%
      box                22         18    18%
      sign               74         46    37%
      whole file        141        100    29%

      box: outline 2 collapses to nothing: it's a single point

      """
    expect run_command("write roof.svg more.txt art/sign.svg --out icons.pack")
      == CommandResult { stdout }
    listed = """
      icon roof 240
      M20 20 L70 38 L220 90 L220 20 Z
      M20 120 L70 120 L70 38 L20 20 Z
      icon box 240
      M20 20 L60 20 L60 60 L20 60 Z
      M90 90 Z
      icon sign 240
      M40 40 L200 40 L200 120 L40 120 Z
      M60 60 L60 80 L90 80 L90 60 Z
      M130 100 L130 200 Q120 220 110 200 L110 100 Z
      M60 230 L20 230 L20 210 Z

      """
    expect run_command("show icons.pack") == CommandResult { stdout: listed }
  })
}

test "an SVG file's findings begin with lost paint, and use its own coordinates" with scenarios {
  with_tool(() => {
    raised = "<path d='M120-840H480L840-480 480-120 120-480V-839z'/>"
    write_svg("raised.svg", raised, view_box: "0 -960 960 960")
    write_svg(
      "wide.svg",
      """
        <path style="fill-rule:evenodd" d="M10 20h24v12H10z"/>
        <g opacity=".5">
          <path d="M12 22h.04v3H12z"/>
          <path opacity="1" d="M14 22h4v3z"/>
        </g>
        """,
      view_box: "10,20,24,12",
    )
    write_svg(
      "solid.svg",
      """
        <path fill-opacity="1" d="M0 0h12v24z"/>
        <path fill="none" fill-rule="evenodd" d="M0 0h5v5z"/>
        """,
      "fill-opacity='0.3'",
      view_box: "0 0 12 24",
    )
    stdout = """
      icon        old bytes  new bytes  saved
      raised             32         26    18%
      wide               52         32    38%
      solid              19         16    15%
      whole file        110         81    26%

      raised: outline 1: (120, -839) merges with (120, -840)
      wide: opacity is lost
      wide: even-odd fill is lost
      wide: outline 2 collapses to nothing: it's a straight line

      """
    expect run_command("write raised.svg wide.svg solid.svg --out icons.pack")
      == CommandResult { stdout }
    listed = """
      icon raised 240
      M30 30 L120 30 L210 120 L120 210 L30 120 L30 30 Z
      icon wide 240
      M0 60 L240 60 L240 180 L0 180 Z
      M20 80 L20 80 L20 110 L20 110 Z
      M40 80 L80 80 L80 110 Z
      icon solid 240
      M60 0 L180 0 L180 240 Z

      """
    expect run_command("show icons.pack") == CommandResult { stdout: listed }
  })
}

test "lost paint alone withholds the all-clear" with scenarios {
  with_tool(() => {
    write_svg("b.svg", "<path d='M1 1h2v2z'/>", "opacity='.1'", view_box: "0 0 9 9")
    expect run_command("write b.svg -o out").stdout.ends_with("%\n\nb: opacity is lost\n")
  })
}

test "an invisible square behind an icon is left out" with scenarios {
  with_tool(() => {
    write_svg(
      "clear.svg",
      """
        <path d='M0 0h24v24H0z' fill='transparent'/>
        <path d='M8 5v14l11-7z'/>
        """,
    )

    write_svg("boxed.svg", "<rect width='24' height='24' fill='none'/><path d='M8 5v14l11-7z'/>")
    write_svg(
      "faded.svg",
      """
        <path d='M0 0h24v24H0z' style='fill:#fff;fill-opacity:0.0'/>
        <path d='M8 5v14l11-7z'/>
        <rect width='24' height='24' opacity='0'/>
        """,
    )

    write_svg(
      "bare.svg",
      """
        <rect width='24' height='24'/>
        <path fill='#000' d='M8 5v14l11-7z'/>
        """,
      "fill='none'",
    )

    stdout = """
      icon        old bytes  new bytes  saved
      clear              21         19     9%
      boxed              21         19     9%
      faded              21         19     9%
      bare               20         18    10%
      whole file         90         82     8%

      Nothing collapsed.

      """
    expect run_command("write clear.svg boxed.svg faded.svg bare.svg --out icons.pack")
      == CommandResult { stdout }

    listed = """
      icon clear 240
      M80 50 L80 190 L190 120 Z
      icon boxed 240
      M80 50 L80 190 L190 120 Z
      icon faded 240
      M80 50 L80 190 L190 120 Z
      icon bare 240
      M80 50 L80 190 L190 120 Z

      """
    expect run_command("show icons.pack") == CommandResult { stdout: listed }
  })
}

test "hidden drafts take no number, set no direction and lose no paint" with scenarios {
  with_tool(() => {
    write_svg(
      "drafts.svg",
      """
        <path visibility='hidden' fill-rule='evenodd' opacity='.5' d='M1 1h9v9H1z'/>
        <path d='M2 2v10h10V2z'/>
        <g style='visibility: collapse' transform='rotate(45)'>
          <circle cx='5' cy='5' r='2'/>
          <path d='M1 1h'/>
        </g>
        <path d='M8 8h10v10H8z'/>
        <g opacity='0%'>
          <path opacity='1' d='M20 20h2v2z'/>
        </g>
        <path d='M20 2v4h.04V2z'/>
        """,
    )

    write_svg("blank.svg", "<path d='M2 2h4v4z'/>", "visibility='hidden'")
    stdout = """
      icon        old bytes  new bytes  saved
      drafts             60         35    41%
      blank               7          7     0%
      whole file         74         49    33%

      drafts: outline 3 collapses to nothing: it's a straight line

      """
    expect run_command("write drafts.svg blank.svg --out icons.pack") == CommandResult { stdout }

    listed = """
      icon drafts 240
      M20 20 L20 120 L120 120 L120 20 Z
      M80 180 L180 180 L180 80 L80 80 Z
      M200 20 L200 60 L200 60 L200 20 Z
      icon blank 240

      """
    expect run_command("show icons.pack") == CommandResult { stdout: listed }
  })
}

test "a faint path is written, and so is one whose color has no alpha" with scenarios {
  with_tool(() => {
    write_svg(
      "faint.svg",
      """
        <path opacity='0.001' d='M2 2h4v4z'/>
        <path fill-opacity='-1' d='M10 2h4v4z'/>
        """,
    )

    write_svg("plain.svg", "<path visibility='visible' fill='#00000000' d='M2 2h4v4z'/>")
    stdout = """
      icon        old bytes  new bytes  saved
      faint              16         14    12%
      plain              16         14    12%
      whole file         39         35    10%

      faint: opacity is lost

      """
    expect run_command("write faint.svg plain.svg --out icons.pack") == CommandResult { stdout }

    listed = """
      icon faint 240
      M20 20 L60 20 L60 60 Z
      icon plain 240
      M20 20 L60 20 L60 60 Z

      """
    expect run_command("show icons.pack") == CommandResult { stdout: listed }
  })
}

test "an invalid fill or display counts as not written" with scenarios {
  with_tool(() => {
    write_svg(
      "script.svg",
      """
        <g fill='none'>
          <path fill='null' d='M0 0h24v24H0z'/>
          <path fill='#12345' d='M0 0h24v24H0z'/>
        </g>
        <path fill='none' style='fill:undefined' d='M0 0h24v24H0z'/>
        <path display='none' style='display:undefined' d='M0 0h24v24H0z'/>
        <path d='M8 5v14l11-7z'/>
        """,
    )

    write_svg(
      "valid.svg",
      """
        <title>Größe\u{a0}24</title>
        <g fill='none'>
          <path fill='RebeccaPurple' data-größe='1' d='M2 2h4v4z'/>
          <path fill='currentColor' display='none' style='display:block' d='M8 2h4v4z'/>
          <path fill='rgb(1,2,3)' d='M14 2h4v4z'/>
        </g>
        <path fill='undefined' d='M2 8h4v4z'/>
        """,
    )

    write_svg(
      "draft.svg",
      """
        <defs><filter id='f'><feFlood/></filter></defs>
        <g opacity='0'><path filter='url(#f)' d='M0 0h24v24H0z'/></g>
        <path d='M8 5v14l11-7z'/>
        """,
    )

    stdout = """
      icon        old bytes  new bytes  saved
      script             22         20     9%
      valid              52         25    51%
      draft              21         19     9%
      whole file        102         71    30%

      Nothing collapsed.

      """
    expect run_command("write script.svg valid.svg draft.svg --out out") == CommandResult { stdout }

    listed = """
      icon script 240
      M80 50 L80 190 L190 120 Z
      icon valid 240
      M20 20 L60 20 L60 60 Z
      M80 20 L120 20 L120 60 Z
      M140 20 L180 20 L180 60 Z
      M20 80 L60 80 L60 120 Z
      icon draft 240
      M80 50 L80 190 L190 120 Z

      """
    expect run_command("show out") == CommandResult { stdout: listed }
  })
}

test "what a filter or an animation would show is refused" with scenarios {
  with_tool(() => {
    flood = "<defs><filter id='f'><feFlood/></filter></defs>"
    write_svg("flood.svg", "{flood}\n<rect fill='none' filter='url(#f)' width='24' height='24'/>")
    expect run_command("write flood.svg --out out")
      == refusal(1, "flood.svg:2:1: the property `filter` isn't supported")

    fade = "<animate attributeName='opacity' to='1' dur='1s' fill='freeze'/>"
    write_svg("fade.svg", "<path opacity='0' d='M0 0h4v4z'>\n{fade}</path>")
    expect run_command("write fade.svg --out out")
      == refusal(1, "fade.svg:2:1: a `animate` element isn't supported")
    expect read_file("out") == earlier
  })
}

test "a filled rect that shows is still refused" with scenarios {
  with_tool(() => {
    write_svg(
      "clear.svg",
      """
        <rect width='24' height='24' fill='transparent'/>
        <path d='M8 5v14l11-7z'/>
        """,
    )

    write_svg("tile.svg", "<rect width='24' height='24' fill='white'/><path d='M8 5v14l11-7z'/>")
    expect run_command("write clear.svg tile.svg --out icons.pack")
      == refusal(1, "tile.svg:1:62: a `rect` element here isn't supported")
    expect read_file_bytes("icons.pack") is none
  })
}

test "a hole that overlapping paths leave is reported" with scenarios {
  with_tool(() => {
    squares = "<path d='M2 2h10v10H2zM14 2v8h8V2z'/>"
    write_svg("bar.svg", "{squares}<path d='M4 5h16v2H4z'/>")
    write_svg("bow.svg", "<path opacity='.5' d='M2 2L22 22V2L2 22z'/><path d='M0 10h24v4H0z'/>")
    write_svg("beside.svg", "{squares}<path d='M4 5h10v2H4z'/>")
    write_svg("ring.svg", "<path d='M2 2h20v20H2zM6 6v12h12V6z'/><path d='M4 11h16v2H4z'/>")
    stdout = """
      icon        old bytes  new bytes  saved
      bar                55         38    30%
      bow                39         29    25%
      beside             58         40    31%
      ring               56         39    30%
      whole file        215        153    28%

      bar: overlapping paths leave a hole
      bow: opacity is lost
      bow: overlapping paths leave a hole

      """
    expect run_command("write bar.svg bow.svg beside.svg ring.svg --out out")
      == CommandResult { stdout }
  })
}

test "arcs are written as curves" with scenarios {
  with_tool(() => {
    icons = """
      icon disc 24
      M2 12a10 10 0 1020 0a1 1 0 10-20 0z
      icon pie 24
      M12 12V4A8 8 0 1 1 4 12z
      icon just_one 24
      M4.7 12A10 10 0 0 1 19.3 12z
      icon just_two 24
      M4.5 12A10 10 0 0 1 19.5 12z
      icon tilted 24
      M4 14A9 5 30 0 1 18 10z
      icon odd 24
      M2 2A0 5 0 0 1 10 2a3 3 0 1 1 0 0a4 4 0 0 1 4 4S12 14 2 12z
      """
    write_file("in", icons)
    expect run_command("write in -o out").stdout.lines() == [
      "icon        old bytes  new bytes  saved",
      "disc               56         21    62%",
      "pie                50         24    52%",
      "just_one           27         22    18%",
      "just_two           40         23    42%",
      "tilted             31         25    19%",
      "odd                33         26    21%",
      "whole file        244        148    39%",
      "",
      "Nothing collapsed.",
    ]
    stdout = """
      icon disc 240
      M20 120 C20 175 65 220 120 220 C175 220 220 175 220 120 C220 65 175 20 120 20 C65 20 20 65 20 120 Z
      icon pie 240
      M120 120 L120 40 C164 40 200 76 200 120 C200 164 164 200 120 200 C76 200 40 164 40 120 Z
      icon just_one 240
      M47 120 C87 78 153 78 193 120 Z
      icon just_two 240
      M45 120 C64 98 91 86 120 86 C149 86 176 98 195 120 Z
      icon tilted 240
      M40 140 C3 101 4 60 43 49 C81 38 143 61 180 100 Z
      icon odd 240
      M20 20 L100 20 C122 20 140 38 140 60 C140 60 120 140 20 120 Z

      """
    expect run_command("show out") == CommandResult { stdout }
  })
}

test "two paths that share an arc are drawn through the same points" with scenarios {
  with_tool(() => {
    paths = "<path d='M12 3A11 11 0 0 1 12 21H3V3z'/><path d='M12 21A11 11 0 0 0 12 3H22V21z'/>"
    write_svg("halves.svg", paths)
    expect run_command("write halves.svg -o out").stdout.lines()[1..] == [
      "halves             82         39    52%",
      "whole file         89         46    48%",
      "",
      "Nothing collapsed.",
    ]
    expect run_command("show out").stdout.lines() == [
      "icon halves 240",
      "M120 30 C149 51 167 84 167 120 C167 156 149 189 120 210 L30 210 L30 30 Z",
      "M120 210 C149 189 167 156 167 120 C167 84 149 51 120 30 L220 30 L220 210 Z",
    ]
  })
}

type Width = Int where 1 <= it <= 6
type SmallGrid = Int where 2 <= it <= 12 and it % 2 == 0
type Drawings = List<(Width, Commands)> where it.size <= 3

fn modeled(icon: [drawing_model.Drawn], width: Int, grid: Int) -> List<pack.Outline> {
  drawing_model.with_corners(icon, width, grid).map(drawn => {
    samples.outline(drawn.kinds, drawn.points.map(((x, y)) => {
      (drawing_model.nearest_line(x, width, grid), drawing_model.nearest_line(y, width, grid))
    }))
  })
}

test "any source is accepted, and its pack has the points that a plain model gives" (
  drawings: Drawings,
  grid: SmallGrid,
) with scenarios {
  var written = "", icons = List<pack.Icon>()
  for n, (width, commands) in drawings {
    written.add("icon i{n} {width}\n{drawing_model.path_data(commands)}\n")
    outlines = modeled(drawing_model.outlines(commands), width, grid)
    icons.push(pack.Icon { name: "i{n}", outlines })
  }

  with_tool(() => {
    write_file("in", written)
    expect run_command("write in -o out -g {grid}").exit_code == 0
    saved = read_file_bytes("out") else panic("the pack is missing")
    expect Legacy.decode(saved).pack == pack.Pack { grid, icons }
  })
}

type Margin = Int where 0 <= it <= 5

// The square has this corner and width, and the frame is narrower by a margin on two sides.
test "an SVG file's points are a plain model's, in the square around its frame" (
  commands: Commands,
  corner: drawing_model.Pair,
  width: Width,
  wanted_margin: Margin,
  is_tall: Bool,
  grid: SmallGrid,
) with scenarios {
  margin = min(wanted_margin, 2 * width - 1)
  (x, y) = if is_tall { (margin, 0) } else { (0, margin) }
  box = [corner.0 + x, corner.1 + y, 4 * width - 2 * x, 4 * width - 2 * y]
  view_box = box.map(quarters => "{25 * quarters}e-2").join(" ")

  drawn = drawing_model.outlines(commands).filter(outline => not outline.kinds.is_empty())
  moved = drawn.map(outline => {
    drawing_model.Drawn {
      ..outline,
      points: outline.points.map(p => (p.0 - corner.0, p.1 - corner.1)),
    }
  })

  with_tool(() => {
    write_svg("a.svg", "<path d='{drawing_model.path_data(commands)}'/>", view_box: view_box)
    expect run_command("write a.svg -o out -g {grid}").exit_code == 0
    saved = read_file_bytes("out") else panic("the pack is missing")
    expect Legacy.decode(saved).pack.icons[0].outlines == modeled(moved, width, grid)
  })
}

type Slope = Int where -12 <= it <= 12
type Step = Int where 0 <= it <= 7
data Side { from: Step, to: Step, is_closing: Bool }
type Sides = List<Side> where 2 <= it.size <= 5
type Spot = (Int, Int)

fn is_in_box(p: Spot, a: Spot, b: Spot) -> Bool {
  (p.0 - a.0) * (p.0 - b.0) <= 0 and (p.1 - a.1) * (p.1 - b.1) <= 0
}

fn passes_through(path: [Spot], p: Spot) -> Bool {
  any i in 1..path.size {
    (a, b) = (path[i - 1], path[i])
    is_in_box(p, a, b) and (b.0 - a.0) * (p.1 - a.1) == (b.1 - a.1) * (p.0 - a.0)
  }
}

// Each triangle has a side on one slant. Lengths are in quarters of a cell.
test "lines that shared a stretch are drawn through the same places along it" (
  start: drawing_model.Pair,
  across: Slope,
  down: Slope,
  sides: Sides,
) with scenarios {
  if across == 0 and down == 0 { return }
  spots = List.filled_by(8, step => (start.0 + step * across, start.1 + step * down))
  spelled = (spots + [(start.0 - 9 * down, start.1 + 9 * across)]).map(((x, y)) => {
    "{25 * x}e-2 {25 * y}e-2"
  })

  paths = sides.map(side => {
    (from, to, apex) = (spelled[side.from], spelled[side.to], spelled[8])
    if side.is_closing { "M{to} {apex} {from}z" } else { "M{apex} {from} {to}z" }
  })

  with_tool(() => {
    write_file("in", "icon a 24 {paths.join(" ")}")
    expect run_command("write in -o out -g 24").exit_code == 0
    saved = read_file_bytes("out") else panic("the pack is missing")
    outlines = Legacy.decode(saved).pack.icons[0].outlines
    drawn: List<List<Spot>> = List.filled_by(sides.size, i => {
      points: List<Spot> = outlines[i].points.map(point => (point.x, point.y))
      if sides[i].is_closing { points[2..] + [points[0]] } else { copy points[1..] }
    })

    snapped = spots.map(((x, y)) => {
      (drawing_model.nearest_line(x, 24, 24), drawing_model.nearest_line(y, 24, 24))
    })

    for a, one in sides {
      for b, other in sides {
        first = max(min(one.from, one.to), min(other.from, other.to))
        last = min(max(one.from, one.to), max(other.from, other.to))
        if first >= last { continue }
        (low, high) = (snapped[first], snapped[last])
        for spot in [low, high] + drawn[a].filter(spot => is_in_box(spot, low, high)) {
          expect passes_through(drawn[b], spot)
        }
      }
    }
  })
}

test "show refuses what isn't a whole pack" with scenarios {
  with_tool(() => {
    expect run_command("show in") == refusal(1, "in: it isn't an icon pack (after 0 bytes)")
    write_file("out", bytes_of("08 00"))
    expect run_command("show out") == refusal(1, "out: it's cut short (after 11 bytes)")
  })
}

test "a mistake in the source leaves the earlier pack alone" with scenarios {
  with_tool(() => {
    write_file("in", "icon a 24\nM0 0 L1")
    expect run_command("write in -o out") == refusal(1, "in:2:8: expected a number")
    write_file("in", "icon a 24\nM0 0 H4000")
    expect run_command("write in -o out")
      == refusal(1, "in: a: a point is outside -32768 to 32767 cells on this grid")
    write_file("in", [0xff])
    expect run_command("write in -o out") == refusal(1, "in: it isn't UTF-8 text")
    expect read_file("out") == earlier
  })
}

test "an icon that would gain too many corners is refused by name" with scenarios {
  fan = List.filled_by(
    317,
    i => "M{2 * i}e-2 {1000 + 7 * i}e-3L{2000 - 2 * i}e-2 {8000 - 7 * i}e-3V0z",
  )
  with_tool(() => {
    write_file("in", "{stairs}icon fan 24\n{fan.join("\n")}")
    expect run_command("write in -o out")
      == refusal(1, "in: fan: keeping its shared edges shut takes over 100,000 corners")
    expect read_file("out") == earlier
  })
}

test "several sources give the pack and the report of one that has their icons in order"
    with scenarios {
  with_tool(() => {
    (first, last) = ("icon z 24 M2 2L22 9V2z M2 2L7 3.75V12H2z\n", "icon y 9 M1 1 icon b 9 M2 2\n")
    write_file("first", first)
    write_file("empty", "")
    write_file("last", last)
    write_file("joined", first + stairs + last)
    together = run_command("write joined -o expected")
    expect together.exit_code == 0
    expect run_command("write first in -o out empty last") == together
    expect read_file_bytes("out") == read_file_bytes("expected")
  })
}

test "every source with a mistake has its line, whichever step finds it" with scenarios {
  with_tool(() => {
    write_file("far", "icon far 24 M0 0H4000")
    write_file("cut", "icon cut 24 M0")
    write_file("again", "icon b 24\nicon a 24")
    write_file("recut", "icon cut 24")
    stderr = """
      iconpath: far: far: a point is outside -32768 to 32767 cells on this grid
      iconpath: cut:1:15: expected a number
      iconpath: again:2:6: there's already an icon named a
      iconpath: recut:1:6: there's already an icon named cut

      """
    expect run_command("write far cut in again recut -o out")
      == CommandResult { exit_code: 1, stderr }
    expect run_command("write x far cut in again recut -o out")
      == CommandResult { exit_code: 2, stderr: "iconpath: x: no such file or folder\n{stderr}" }
    expect run_command("write in in -o out")
      == refusal(1, "in:1:6: there's already an icon named a")
    expect read_file("out") == earlier
  })
}

test "each SVG file with a mistake has its line too" with scenarios {
  with_tool(() => {
    path = "<path d='M2 2h4v4z'/>"
    write_svg("good.svg", path)
    write_svg("moved.svg", "\r<g transform='translate(2 2)'>{path}</g>")
    write_svg("stroked.svg", "\r\n{path}", "fill='none' stroke='black'")
    write_svg("art/a.svg", path)
    write_svg("far.svg", "<path d='M0 0H4000'/>")
    stderr = """
      iconpath: moved.svg:2:1: the property `transform` isn't supported
      iconpath: stroked.svg:2:1: the property `stroke` isn't supported
      iconpath: art/a.svg: there's already an icon named a
      iconpath: far.svg: far: a point is outside -32768 to 32767 cells on this grid

      """
    expect run_command("write in good.svg moved.svg stroked.svg art/a.svg far.svg -o out")
      == CommandResult { exit_code: 1, stderr }
    expect run_command("write art/a.svg in -o out")
      == refusal(1, "in:1:6: there's already an icon named a")
    expect read_file("out") == earlier
  })
}

test "pasted markup with an odd space in a tag is refused" with scenarios {
  space = each("\u{a0}", "\u{200b}", "\u{3000}")
  rest = each("d='M12 12h8v8z'", "fill='none' d='M0 0h24v24H0z'")
  with_tool(() => {
    write_svg("pasted.svg", "<path d='M2 2h8v8z'/><path {space}{rest}/>")
    expect run_command("write pasted.svg --out out")
      == refusal(1, "pasted.svg:1:89: bad XML: expected `>`")
    expect read_file("out") == earlier
  })
}

test "a file that starts with a broken declaration is refused" with scenarios {
  (start, problem) = each(
    ("<?xml version='1.0' encoding=?>", "1:30: bad XML: expected `\"`"),
    ("<!DOCTYPE>", "1:10: bad XML: expected a space"),
  )

  with_tool(() => {
    write_file("b.svg", start + samples.svg_file("0 0 24 24", ""))
    expect run_command("write b.svg --out out") == refusal(1, "b.svg:{problem}")
  })
}

test "the pack replaces none of its sources" with scenarios {
  with_tool(() => {
    write_file("b", "icon b 24")
    write_file("c", "icon c 24")
    for out in ["in", "b", "c"] {
      before = read_file(out)
      expect run_command("write in b c -o {out}") == refusal(2, "--out would overwrite the source")
      expect read_file(out) == before
    }
  })
}

test "a forgotten pack name destroys no design" with scenarios {
  with_tool(() => {
    write_svg("a.svg", "<path d='M8 5v14l11-7z'/>")
    write_svg("b.svg", "<path d='M2 2h8v8z'/>")
    design = read_file("a.svg")
    expect run_command("write --out a.svg b.svg")
      == refusal(2, "a.svg: --out would overwrite a file that isn't a pack")
    expect read_file("a.svg") == design

    write_file("empty.pack", "")
    stdout = """
      icon        old bytes  new bytes  saved
      a                  17         15    11%
      b                  15         12    20%
      whole file         39         34    12%

      Nothing collapsed.

      """
    expect run_command("write a.svg b.svg --out empty.pack") == CommandResult { stdout }
  })
}

test "a file is replaced just if it's empty or begins as a pack" (rest: List<u8>) with scenarios {
  start = each("", "I", "ICP", "ICP1", "ICP2", "icp1", " ICP1")
  before = concat([start, rest])
  with_tool(() => {
    write_file("out", before)
    ran = run_command("write in -o out")
    if before.is_empty() or before.starts_with("ICP1") {
      expect ran.exit_code == 0 and run_command("show out").stdout.starts_with("icon a 240\n")
    } else {
      expect ran == refusal(2, "out: --out would overwrite a file that isn't a pack")
      expect read_file_bytes("out") == before
    }
  })
}

test "a file that can't be read isn't replaced" with scenarios {
  before = each("", earlier)
  with_tool(() => {
    write_file("out", before)
    file_details.chmod("out", 0o200)
    expect run_command("write in -o out") == refusal(2, "out: access is denied")
    file_details.chmod("out", 0o600)
    expect read_file("out") == before
  })
}

test "a wrong command line is refused" with scenarios {
  with_tool(() => {
    expect run_command("write -o out").exit_code == 2
    expect run_command("write x -o out") == refusal(2, "x: no such file or folder")
    expect run_command("write in -o in") == refusal(2, "--out would overwrite the source")
    for grid in [0, 15, 32768] {
      refused = run_command("write in -o out --grid {grid}")
      expect refused.exit_code == 2 and refused.stderr.contains("must be even, from 2 to 32766")
    }

    expect read_file("in") == stairs and read_file("out") == earlier
  })
}

test "no pack is written if the comparison fails" with scenarios {
  Legacy.encode.answer_next(bytes_of("08 0000"))
  with_tool(() => {
    expect run_command("write in -o out")
      == refusal(4, "the old encoding doesn't decode to the snapped points, so nothing was written")
    expect read_file("out") == earlier
  })
}

test "no pack is written if its report can't be printed" with scenarios {
  with_tool(() => {
    process = start_command("write in -o out")
    process.close_output()
    expect process.wait_for_exit(1m) == 3
    expect read_file("out") == earlier
  })
}

test "whatever fails, the pack is the earlier one or the new one" with scenarios {
  with_tool(() => check_all_or_nothing("write in -o out"))
}
