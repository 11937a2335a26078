// What `write` makes of text sources: their syntax, added corners and findings.
import server/scenarios { CommandResult, read_file_bytes, run_command, write_file }
import ./main { earlier, with_tool }

test "a comment hides no icons in a source whose lines end with CR" with scenarios {
  with_tool(() => {
    write_file("in", "# A set\ricon a 24\rM0 0H9V9z\r")
    expect run_command("write in -o out -g 24").exit_code == 0
    expect run_command("show out") == CommandResult { stdout: "icon a 24\nM0 0 L9 0 L9 9 Z\n" }
  })
}

test "arcs are written as curves" with scenarios {
  with_tool(() => {
    icons = """
      icon disc 24
      M2 12a10 10 0 1020 0a1 1 0 10-20 0z
      icon pie 24
      M12 12V4A8 8 0 1 1 4 12z
      icon just_one 24
      M4.7 12A10 10 0 0 1 19.3 12z
      icon just_two 24
      M4.5 12A10 10 0 0 1 19.5 12z
      icon tilted 24
      M4 14A9 5 30 0 1 18 10z
      icon odd 24
      M2 2A0 5 0 0 1 10 2a3 3 0 1 1 0 0a4 4 0 0 1 4 4S12 14 2 12z
      """
    write_file("in", icons)
    expect run_command("write in -o out").stdout.lines() == [
      "icon        old bytes  new bytes  saved",
      "disc               56         21    62%",
      "pie                50         24    52%",
      "just_one           27         22    18%",
      "just_two           40         23    42%",
      "tilted             31         25    19%",
      "odd                33         26    21%",
      "whole file        244        148    39%",
      "",
      "Nothing collapsed.",
    ]
    stdout = """
      icon disc 240
      M20 120 C20 175 65 220 120 220 C175 220 220 175 220 120 C220 65 175 20 120 20 C65 20 20 65 20 120 Z
      icon pie 240
      M120 120 L120 40 C164 40 200 76 200 120 C200 164 164 200 120 200 C76 200 40 164 40 120 Z
      icon just_one 240
      M47 120 C87 78 153 78 193 120 Z
      icon just_two 240
      M45 120 C64 98 91 86 120 86 C149 86 176 98 195 120 Z
      icon tilted 240
      M40 140 C3 101 4 60 43 49 C81 38 143 61 180 100 Z
      icon odd 240
      M20 20 L100 20 C122 20 140 38 140 60 C140 60 120 140 20 120 Z

      """
    expect run_command("show out") == CommandResult { stdout }
  })
}

test "a slanted edge that's shared in part stays shut" with scenarios {
  with_tool(() => {
    write_file("in", "icon roof 24\nM2 2L22 9V2z M2 2L7 3.75V12H2z\n")
    stdout = """
      icon        old bytes  new bytes  saved
      roof               38         28    26%
      whole file         45         35    22%

      Nothing collapsed.

      """
    expect run_command("write in -o out") == CommandResult { stdout }
    expect run_command("show out").stdout
      == "icon roof 240\nM20 20 L70 38 L220 90 L220 20 Z\nM20 20 L70 38 L70 120 L20 120 Z\n"
  })
}

test "a corner hides no lost symmetry, and a straight curve still parts" with scenarios {
  with_tool(() => {
    icons = """
      icon tent 24
      M7.43 5.1l1.23 3h-2.46z M7.84 6.1L8.25 7.1H10V6.1z
      icon curved 24
      M2 2L22 9V2z M2 2Q4 2.7 7 3.75V12H2z
      """
    write_file("in", icons)
    expect run_command("write in -o out").stdout.lines() == [
      "icon        old bytes  new bytes  saved",
      "tent               46         28    39%",
      "curved             38         32    15%",
      "whole file         91         67    26%",
      "",
      "tent: outline 1: left and right no longer match, as its middle is between grid lines",
      "curved: outline 2: the edge from (2, 2) to (7, 3.75) parts from the edge from (2, 2) to "
        + "(22, 9) of outline 1",
    ]
    expect run_command("show out").stdout.starts_with(
      "icon tent 240\nM74 51 L78 61 L82 71 L87 81 L62 81 Z\nM78 61 L82 71 L100 71 L100 61 Z\n"
    )
  })
}

test "what collapses on a coarse grid is reported, and still written" with scenarios {
  with_tool(() => {
    write_file("in", "icon a 24 M1 1h.2v9H1z\nicon b 24 M0 0h9v9z M2 2h.2v.2z")
    coarse = run_command("write in -o out -g 24")
    expect coarse.exit_code == 0 and read_file_bytes("out") != earlier.bytes
    expect coarse.stdout.lines().last_items(2) == [
      "a: outline 1 collapses to nothing: it's a straight line",
      "b: outline 2 collapses to nothing: it's a single point",
    ]
    expect run_command("write in -o out").stdout.ends_with("\nNothing collapsed.\n")
  })
}

test "each kind of lost detail has its line, and is written as it snaps" with scenarios {
  with_tool(() => {
    icons = """
      icon ring 24 M3 3H15V15H3z M3.3 3.3V14.7H14.7V3.3z
      icon shallow 24 M2 4Q6 3.7 14 4V12z
      icon kink 24 M2 4L6 3.7L14 4V12z
      icon slit 24 M0 0H24V24H0z M2 2L12 5.4L7.6 3.6z
      icon wall 24 M2 2H20V20H2z M2.4 6V15H12V6z
      icon pair 24 M1 2H2.4V5H1z M4.2 2H5.6V5H4.2z
      icon ties 24 M1.5 2.5H10.5V7.5z
      """
    write_file("in", icons)
    stdout = """
      icon        old bytes  new bytes  saved
      ring               30         22    26%
      shallow            20         19     5%
      kink               18         14    22%
      slit               27         23    14%
      wall               30         24    20%
      pair               30         24    20%
      ties               15         13    13%
      whole file        176        145    17%

      ring: outline 2 collapses to nothing: it and outline 1 cancel out
      shallow: outline 1: the curve from (2, 4) to (14, 4) goes flat
      kink: outline 1: the corner at (6, 3.7) goes flat
      slit: outline 2: it turns inside out, which may fill in a hole
      wall: outline 2: the edge from (2.4, 6) to (2.4, 15) lands on the edge from (2, 20) to (2, 2) of outline 1
      pair: the whole icon: left and right no longer match, as its middle is between grid lines

      """
    expect run_command("write in -o out -g 24") == CommandResult { stdout }

    listed = """
      icon ring 24
      M3 3 L15 3 L15 15 L3 15 Z
      M3 3 L3 15 L15 15 L15 3 Z
      icon shallow 24
      M2 4 Q6 4 14 4 L14 12 Z
      icon kink 24
      M2 4 L6 4 L14 4 L14 12 Z
      icon slit 24
      M0 0 L24 0 L24 24 L0 24 Z
      M2 2 L12 5 L8 4 Z
      icon wall 24
      M2 2 L20 2 L20 20 L2 20 Z
      M2 6 L2 15 L12 15 L12 6 Z
      icon pair 24
      M1 2 L2 2 L2 5 L1 5 Z
      M4 2 L6 2 L6 5 L4 5 Z
      icon ties 24
      M2 2 L10 2 L10 8 Z

      """
    expect run_command("show out") == CommandResult { stdout: listed }
  })
}
