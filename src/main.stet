// iconpath write SOURCE --out PACK [--grid CELLS]
// iconpath show PACK

import cli
import io
import system
import ./comparison { Compared }
import ./corner_rules
import ./corners
import ./design
import ./encoder
import ./legacy { Legacy }
import ./listing
import ./pack { Grid }
import ./promises
import ./report
import ./snap
import ./source

// Nothing is saved until it has passed the comparison, and the report on it has been printed.
// That report is on the same designs, with their corners, and the same points and sizes.
claim before io.save(_, bytes, _) {
  any comparison.compare(snapped, _) returned passed {
    passed.bytes == bytes and any report.text(cornered, reported, sizes) returned text {
      any source.read_icons(_) returned designs { corners.add_to_all(designs, _) returned cornered }
        and reported == snapped
        and sizes == passed
        and io.write_stdout(text) returned _
    }
  }
}

// What's saved goes where the command line said. It decodes to the icons of the source that was
// named there, all of them and in order, on the grid that was asked for, with every promise kept.
// Nothing has been added to them but the corners that corner_rules.stet allows.
claim before io.save(path, bytes, _) {
  any cli.read<Options>(_, _, _, _, _) returned options {
    options.command is :write(asked)
      and path == asked.out.path()
      and any io.read(from, _) returned contents {
        from == asked.source.path() and any source.read_icons(text) returned designs {
          text.bytes == contents
            and any Legacy.decode(given) returned decoded {
              given == bytes and any corners.add_to_all(_, _) returned cornered {
                corner_rules.hold_for_all(designs, cornered, asked.grid)
                  and promises.hold_for_pack(cornered, decoded.pack, asked.grid)
              }
            }
        }
      }
  }
}

// By then one report has been printed, which names each outline that has collapsed in those bytes.
claim before io.save(_, bytes, _) {
  io.write_stdout.calls.size == 1 and any io.write_stdout(printed) returned _ {
    any Legacy.decode(given) returned decoded {
      given == bytes and report.announces_every_collapse(printed, decoded.pack)
    }
  }
}

// The pack never replaces its own source.
claim before io.save(path, _, _) {
  every io.read(from, _) returned _ { io.is_same_file(from, path) returned false }
}

claim never uses files except [files.read, io.save]

// Writes vector icons in a compact byte format.
data Options { command: Command }

type Command =
  | write(Write)          // snap and encode icons, and report on them
  | show(pack: cli.File)  // print what the old decoder reads from a pack

data Write {
  source: cli.File,  // the designers' icons
  out: cli.File,     // the pack to write
  grid: Grid = 240,  // cells across each icon, an even number
}

Options is cli.Cli { command as "COMMAND" }

Write is cli.Cli {
  source as "SOURCE", out as "-o --out PACK", grid as "-g --grid CELLS"
}

table Trouble  | exit_code: u8 {
  bad_input    | 1
  cannot_start | 2
  cannot_write | 3
  mismatch     | 4
}

type Failure { trouble: Trouble, message: Text }

fn failure(trouble: Trouble, message: Str) -> Failure { Failure { trouble, message } }

fn read_input(file: cli.File) -> List<u8> {
  io.read(file.path()) catch e { fail failure(:cannot_start, e.unquoted()) }
}

fn read_designs(file: cli.File) -> List<design.Icon> {
  bytes = read_input(file)
  text = bytes.utf8() else fail failure(:bad_input, "{file}: it isn't UTF-8 text")
  source.read_icons(text) catch e {
    fail failure(:bad_input, "{file}:{e.line}:{e.column}: {e.message}")
  }
}

fn print(text: Str) {
  claim if succeeds { io.write_stdout(text) returned _ }

  io.write_stdout(text) catch e { fail failure(:cannot_write, e.unquoted()) }
}

fn save(out: Path, compared: Compared) {
  claim before io.save(_, bytes, _) { bytes == compared.bytes }

  io.save(out, compared.bytes) catch e { fail failure(:cannot_write, e.unquoted()) }
}

fn write(options: Write) {
  designs = read_designs(options.source)
  is_same = io.is_same_file(options.source.path(), options.out.path()) catch e {
    fail failure(:cannot_write, e.unquoted())
  }

  if is_same {
    fail failure(:cannot_start, "--out would overwrite the source")
  }

  cornered = corners.add_to_all(designs, options.grid) catch e {
    limit = corners.max_corners.with_commas()
    fail failure(:bad_input, "{e.icon}: keeping its shared edges shut takes over {limit} corners")
  }

  snapped = snap.snap_pack(cornered, options.grid) catch e {
    fail failure(:bad_input, "{e.icon}: a point is outside -32768 to 32767 cells on this grid")
  }

  compared = comparison.compare(snapped, encoder.encode(snapped)) catch e {
    fail failure(:mismatch, "{e.message}, so nothing was written")
  }

  // The report comes first, so that no pack is written whose report was lost.
  print(report.text(cornered, snapped, compared))
  save(options.out.path(), compared)
}

fn show(file: cli.File) {
  bytes = read_input(file)
  decoded = Legacy.decode(bytes) catch e {
    fail failure(:bad_input, "{file}: {e.problem} (after {e.offset.with_noun("byte", "bytes")})")
  }

  print(listing.text(decoded.pack))
}

fn run(command: Command) {
  match command {
    :write(options) => write(options)
    :show(file) => show(file)
  }
}

fn main() -> u8 {
  // `write` exits with 0 just when its pack has been saved.
  claim cli.read<Options> called
  claim every cli.read<Options>(_, _, _, _, _) returned options {
    (options.command is :write(_) and result == 0) == (io.save returned _)
  }

  options = cli.read<Options>("iconpath") catch e { return cli.report(e) }
  run(options.command) catch e {
    return io.report(e.trouble.exit_code, "iconpath: {system.unquoted_line(e.message)}")
  }

  0
}
