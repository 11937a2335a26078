// These tests run the real main, with the real C library, on a simulated machine. This file has the
// two commands and their command line. Each main_*.tests file has one more subject, and uses the
// helpers here.
import server/scenarios { CommandResult, read_file, read_file_bytes, run_command, write_file }
import ./samples { bytes_of }

pub const stairs = "icon a 24\nM0 0h3v2h3v2h3v2H0z\n"
pub const earlier = "ICP1 and the rest of an old pack"

pub fn with_tool(scene: fn()) {
  scenarios.run(main, autostart: false, files: [("in", stairs), ("out", earlier)], scene)
}

pub fn write_svg(file: Str, body: Str, attributes: Str = "", view_box: Str = "0 0 24 24") {
  write_file(file, samples.svg_file(view_box, body, attributes))
}

pub fn refusal(exit_code: Int, message: Str) -> CommandResult {
  CommandResult { exit_code, stderr: "iconpath: {message}\n" }
}

test "write saves the new encoding, and compares its size" with scenarios {
  with_tool(() => {
    stdout = """
      icon        old bytes  new bytes  saved
      a                  27         14    48%
      whole file         33         20    39%

      Nothing collapsed.

      """
    expect run_command("write in --out out --grid 24") == CommandResult { stdout }
    expect read_file_bytes("out") == bytes_of("08 0000  48 06  50 04  83 01  48 11")
  })
}

test "the pack has every icon in order, each scaled from its own width to the grid" with scenarios {
  with_tool(() => {
    write_file("in", "icon z 24 M0 0H24V6z\nicon blank 1\nicon a 2.5 M0 0H1V2.5z M1 1H2V2z")
    expect run_command("write in -o out -g 20").exit_code == 0
    stdout = """
      icon z 20
      M0 0 L20 0 L20 5 Z
      icon blank 20
      icon a 20
      M0 0 L8 0 L8 20 Z
      M8 8 L16 8 L16 16 Z

      """
    expect run_command("show out") == CommandResult { stdout }
    expect run_command("write in -o out").exit_code == 0
    expect run_command("show out").stdout.starts_with("icon z 240\nM0 0 L240 0 L240 60 Z\n")
  })
}

test "several sources give the pack and the report of one that has their icons in order"
    with scenarios {
  with_tool(() => {
    (first, last) = ("icon z 24 M2 2L22 9V2z M2 2L7 3.75V12H2z\n", "icon y 9 M1 1 icon b 9 M2 2\n")
    write_file("first", first)
    write_file("empty", "")
    write_file("last", last)
    write_file("joined", first + stairs + last)
    together = run_command("write joined -o expected")
    expect together.exit_code == 0
    expect run_command("write first in -o out empty last") == together
    expect read_file_bytes("out") == read_file_bytes("expected")
  })
}

test "show prints the snapped points, with shared and mirrored ones intact" with scenarios {
  with_tool(() => {
    write_file("in", "icon a 24 M12 .5Q2.5 4 2.5 9.5H12z m0 0q9.5 3.5 9.5 9h-9.5z")
    expect run_command("write in -o out -g 24").exit_code == 0
    expect run_command("show out") == CommandResult {
      stdout: "icon a 24\nM12 0 Q2 4 2 10 L12 10 Z\nM12 0 Q22 4 22 10 L12 10 Z\n",
    }
  })
}

test "show refuses what isn't a whole pack" with scenarios {
  with_tool(() => {
    expect run_command("show in") == refusal(1, "in: it isn't an icon pack (after 0 bytes)")
    write_file("out", bytes_of("08 00"))
    expect run_command("show out") == refusal(1, "out: it's cut short (after 11 bytes)")
  })
}

test "a wrong command line is refused" with scenarios {
  with_tool(() => {
    expect run_command("write -o out").exit_code == 2
    expect run_command("write x -o out") == refusal(2, "x: no such file or folder")
    expect run_command("write in -o in") == refusal(2, "--out would overwrite the source")
    for grid in [0, 15, 32768] {
      refused = run_command("write in -o out --grid {grid}")
      expect refused.exit_code == 2 and refused.stderr.contains("must be even, from 2 to 32766")
    }

    expect read_file("in") == stairs and read_file("out") == earlier
  })
}
