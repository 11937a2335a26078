// What `write` makes of SVG files. svg.tests has the details of reading one.
import server/scenarios { CommandResult, run_command, write_file }
import ./main { with_tool, write_svg }

// Paths and frames

test "SVG files and text sources are packed together, in order" with scenarios {
  with_tool(() => {
    write_file(
      "art/sign.svg",
      """
        <?xml version="1.0" encoding="UTF-8"?>
        <!-- exported -->
        <svg xmlns="http://www.w3.org/2000/svg" xmlns:ed="http://example.org/editor"
          width="48px" height="48px" viewBox="0 0 24 24">
          <title>Sign &amp; post</title>
          <ed:guide at="3"/>
          <defs><path id="spare" d="M1 1h2v2z"/></defs>
          <path fill="none" d="M0 0h24v24H0z"/>
          <g fill="#2e3436">
            <path d="m 4 4 h 16 v 8 h -16 z m 2 2 v 2 h 3 v -2 z m 0 0"/>
            <path d='m 11 10 v 10 q 1 2 2 0 v -10 z M2 21v2h4z'/>
          </g>
          <g style="display: none"><circle cx="5" cy="5" r="2"/></g>
        </svg>
        """,
    )
    write_file(
      "more.txt",
      """
        icon box 24
        M2 2h4v4h-4z M9 9
        """,
    )
    write_file(
      "roof.svg",
      """
        <svg xmlns="http://www.w3.org/2000/svg" width="24" height="24px" fill="none">
          <path fill="black" d="M2 2L22 9V2z"/>
          <path d="M1 1h5v5z"/>
          <path fill="none" style="fill:red;stroke:none" d="M2 2L7 3.75V12H2z"/>
        </svg>
        """,
    )
    stdout = """
      icon        old bytes  new bytes  saved
      roof               38         29    23%
      box                22         18    18%
      sign               74         46    37%
      whole file        141        100    29%

      box: outline 2 collapses to nothing: it's a single point

      """
    expect run_command("write roof.svg more.txt art/sign.svg --out icons.pack")
      == CommandResult { stdout }
    listed = """
      icon roof 240
      M20 20 L70 38 L220 90 L220 20 Z
      M20 120 L70 120 L70 38 L20 20 Z
      icon box 240
      M20 20 L60 20 L60 60 L20 60 Z
      M90 90 Z
      icon sign 240
      M40 40 L200 40 L200 120 L40 120 Z
      M60 60 L60 80 L90 80 L90 60 Z
      M130 100 L130 200 Q120 220 110 200 L110 100 Z
      M60 230 L20 230 L20 210 Z

      """
    expect run_command("show icons.pack") == CommandResult { stdout: listed }
  })
}

test "two paths that share an arc are drawn through the same points" with scenarios {
  with_tool(() => {
    paths = "<path d='M12 3A11 11 0 0 1 12 21H3V3z'/><path d='M12 21A11 11 0 0 0 12 3H22V21z'/>"
    write_svg("halves.svg", paths)
    expect run_command("write halves.svg -o out").stdout.lines()[1..] == [
      "halves             82         39    52%",
      "whole file         89         46    48%",
      "",
      "Nothing collapsed.",
    ]
    expect run_command("show out").stdout.lines() == [
      "icon halves 240",
      "M120 30 C149 51 167 84 167 120 C167 156 149 189 120 210 L30 210 L30 30 Z",
      "M120 210 C149 189 167 156 167 120 C167 84 149 51 120 30 L220 30 L220 210 Z",
    ]
  })
}

// Invisible parts

test "an invisible square behind an icon is left out" with scenarios {
  with_tool(() => {
    write_svg(
      "clear.svg",
      """
        <path d='M0 0h24v24H0z' fill='transparent'/>
        <path d='M8 5v14l11-7z'/>
        """,
    )

    write_svg("boxed.svg", "<rect width='24' height='24' fill='none'/><path d='M8 5v14l11-7z'/>")
    write_svg(
      "faded.svg",
      """
        <path d='M0 0h24v24H0z' style='fill:#fff;fill-opacity:0.0'/>
        <path d='M8 5v14l11-7z'/>
        <rect width='24' height='24' opacity='0'/>
        """,
    )

    write_svg(
      "bare.svg",
      """
        <rect width='24' height='24'/>
        <path fill='#000' d='M8 5v14l11-7z'/>
        """,
      "fill='none'",
    )

    stdout = """
      icon        old bytes  new bytes  saved
      clear              21         19     9%
      boxed              21         19     9%
      faded              21         19     9%
      bare               20         18    10%
      whole file         90         82     8%

      Nothing collapsed.

      """
    expect run_command("write clear.svg boxed.svg faded.svg bare.svg --out icons.pack")
      == CommandResult { stdout }

    listed = """
      icon clear 240
      M80 50 L80 190 L190 120 Z
      icon boxed 240
      M80 50 L80 190 L190 120 Z
      icon faded 240
      M80 50 L80 190 L190 120 Z
      icon bare 240
      M80 50 L80 190 L190 120 Z

      """
    expect run_command("show icons.pack") == CommandResult { stdout: listed }
  })
}

test "hidden drafts take no number, set no direction and lose no paint" with scenarios {
  with_tool(() => {
    write_svg(
      "drafts.svg",
      """
        <path visibility='hidden' fill-rule='evenodd' opacity='.5' d='M1 1h9v9H1z'/>
        <path d='M2 2v10h10V2z'/>
        <g style='visibility: collapse' transform='rotate(45)'>
          <circle cx='5' cy='5' r='2'/>
          <path d='M1 1h'/>
        </g>
        <path d='M8 8h10v10H8z'/>
        <g opacity='0%'>
          <path opacity='1' d='M20 20h2v2z'/>
        </g>
        <path d='M20 2v4h.04V2z'/>
        """,
    )

    write_svg("blank.svg", "<path d='M2 2h4v4z'/>", "visibility='hidden'")
    stdout = """
      icon        old bytes  new bytes  saved
      drafts             60         35    41%
      blank               7          7     0%
      whole file         74         49    33%

      drafts: outline 3 collapses to nothing: it's a straight line

      """
    expect run_command("write drafts.svg blank.svg --out icons.pack") == CommandResult { stdout }

    listed = """
      icon drafts 240
      M20 20 L20 120 L120 120 L120 20 Z
      M80 180 L180 180 L180 80 L80 80 Z
      M200 20 L200 60 L200 60 L200 20 Z
      icon blank 240

      """
    expect run_command("show icons.pack") == CommandResult { stdout: listed }
  })
}

test "a faint path is written, and so is one whose color has no alpha" with scenarios {
  with_tool(() => {
    write_svg(
      "faint.svg",
      """
        <path opacity='0.001' d='M2 2h4v4z'/>
        <path fill-opacity='-1' d='M10 2h4v4z'/>
        """,
    )

    write_svg("plain.svg", "<path visibility='visible' fill='#00000000' d='M2 2h4v4z'/>")
    stdout = """
      icon        old bytes  new bytes  saved
      faint              16         14    12%
      plain              16         14    12%
      whole file         39         35    10%

      faint: opacity is lost

      """
    expect run_command("write faint.svg plain.svg --out icons.pack") == CommandResult { stdout }

    listed = """
      icon faint 240
      M20 20 L60 20 L60 60 Z
      icon plain 240
      M20 20 L60 20 L60 60 Z

      """
    expect run_command("show icons.pack") == CommandResult { stdout: listed }
  })
}

test "an invalid fill or display counts as not written" with scenarios {
  with_tool(() => {
    write_svg(
      "script.svg",
      """
        <g fill='none'>
          <path fill='null' d='M0 0h24v24H0z'/>
          <path fill='#12345' d='M0 0h24v24H0z'/>
        </g>
        <path fill='none' style='fill:undefined' d='M0 0h24v24H0z'/>
        <path display='none' style='display:undefined' d='M0 0h24v24H0z'/>
        <path d='M8 5v14l11-7z'/>
        """,
    )

    write_svg(
      "valid.svg",
      """
        <title>Größe\u{a0}24</title>
        <g fill='none'>
          <path fill='RebeccaPurple' data-größe='1' d='M2 2h4v4z'/>
          <path fill='currentColor' display='none' style='display:block' d='M8 2h4v4z'/>
          <path fill='rgb(1,2,3)' d='M14 2h4v4z'/>
        </g>
        <path fill='undefined' d='M2 8h4v4z'/>
        """,
    )

    write_svg(
      "draft.svg",
      """
        <defs><filter id='f'><feFlood/></filter></defs>
        <g opacity='0'><path filter='url(#f)' d='M0 0h24v24H0z'/></g>
        <path d='M8 5v14l11-7z'/>
        """,
    )

    stdout = """
      icon        old bytes  new bytes  saved
      script             22         20     9%
      valid              52         25    51%
      draft              21         19     9%
      whole file        102         71    30%

      Nothing collapsed.

      """
    expect run_command("write script.svg valid.svg draft.svg --out out") == CommandResult { stdout }

    listed = """
      icon script 240
      M80 50 L80 190 L190 120 Z
      icon valid 240
      M20 20 L60 20 L60 60 Z
      M80 20 L120 20 L120 60 Z
      M140 20 L180 20 L180 60 Z
      M20 80 L60 80 L60 120 Z
      icon draft 240
      M80 50 L80 190 L190 120 Z

      """
    expect run_command("show out") == CommandResult { stdout: listed }
  })
}

// What a pack loses

test "an SVG file's findings begin with lost paint, and use its own coordinates" with scenarios {
  with_tool(() => {
    raised = "<path d='M120-840H480L840-480 480-120 120-480V-839z'/>"
    write_svg("raised.svg", raised, view_box: "0 -960 960 960")
    write_svg(
      "wide.svg",
      """
        <path style="fill-rule:evenodd" d="M10 20h24v12H10z"/>
        <g opacity=".5">
          <path d="M12 22h.04v3H12z"/>
          <path opacity="1" d="M14 22h4v3z"/>
        </g>
        """,
      view_box: "10,20,24,12",
    )
    write_svg(
      "solid.svg",
      """
        <path fill-opacity="1" d="M0 0h12v24z"/>
        <path fill="none" fill-rule="evenodd" d="M0 0h5v5z"/>
        """,
      "fill-opacity='0.3'",
      view_box: "0 0 12 24",
    )
    stdout = """
      icon        old bytes  new bytes  saved
      raised             32         26    18%
      wide               52         32    38%
      solid              19         16    15%
      whole file        110         81    26%

      raised: outline 1: (120, -839) merges with (120, -840)
      wide: opacity is lost
      wide: even-odd fill is lost
      wide: outline 2 collapses to nothing: it's a straight line

      """
    expect run_command("write raised.svg wide.svg solid.svg --out icons.pack")
      == CommandResult { stdout }
    listed = """
      icon raised 240
      M30 30 L120 30 L210 120 L120 210 L30 120 L30 30 Z
      icon wide 240
      M0 60 L240 60 L240 180 L0 180 Z
      M20 80 L20 80 L20 110 L20 110 Z
      M40 80 L80 80 L80 110 Z
      icon solid 240
      M60 0 L180 0 L180 240 Z

      """
    expect run_command("show icons.pack") == CommandResult { stdout: listed }
  })
}

test "lost paint alone withholds the all-clear" with scenarios {
  with_tool(() => {
    write_svg("b.svg", "<path d='M1 1h2v2z'/>", "opacity='.1'", view_box: "0 0 9 9")
    expect run_command("write b.svg -o out").stdout.ends_with("%\n\nb: opacity is lost\n")
  })
}

test "a hidden layer's opacity has a line, but white, stretching and a var() have none"
    with scenarios {
  with_tool(() => {
    write_svg(
      "layers.svg",
      """
        <defs><script>show()</script><path id='spare' d='M0 0h9v9z'/></defs>
        <g visibility='hidden' opacity='.5'>
          <path d='M0 0v24h24V0z'/>
          <use href='#spare'/>
          <path visibility='visible' d='M2 2h4v4z'/>
        </g>
        """,
    )

    write_svg(
      "banner.svg",
      """
        <path fill='#fff' d='M0 0h24v12H0z'/>
        <path style='opacity:var(--faint,.4)' d='M2 14h4v3H2z'/>
        """,
      "width='24' height='24' preserveAspectRatio='none'",
      view_box: "0 0 24 12",
    )

    stdout = """
      icon        old bytes  new bytes  saved
      layers             17         15    11%
      banner             40         28    30%
      whole file         64         50    21%

      layers: opacity is lost

      """
    expect run_command("write layers.svg banner.svg --out out") == CommandResult { stdout }

    listed = """
      icon layers 240
      M20 20 L60 20 L60 60 Z
      icon banner 240
      M0 60 L240 60 L240 180 L0 180 Z
      M20 200 L60 200 L60 230 L20 230 Z

      """
    expect run_command("show out") == CommandResult { stdout: listed }
  })
}

test "a hole that overlapping paths leave is reported" with scenarios {
  with_tool(() => {
    squares = "<path d='M2 2h10v10H2zM14 2v8h8V2z'/>"
    write_svg("bar.svg", "{squares}<path d='M4 5h16v2H4z'/>")
    write_svg("bow.svg", "<path opacity='.5' d='M2 2L22 22V2L2 22z'/><path d='M0 10h24v4H0z'/>")
    write_svg("beside.svg", "{squares}<path d='M4 5h10v2H4z'/>")
    write_svg("ring.svg", "<path d='M2 2h20v20H2zM6 6v12h12V6z'/><path d='M4 11h16v2H4z'/>")
    stdout = """
      icon        old bytes  new bytes  saved
      bar                55         38    30%
      bow                39         29    25%
      beside             58         40    31%
      ring               56         39    30%
      whole file        215        153    28%

      bar: overlapping paths leave a hole
      bow: opacity is lost
      bow: overlapping paths leave a hole

      """
    expect run_command("write bar.svg bow.svg beside.svg ring.svg --out out")
      == CommandResult { stdout }
  })
}
