// iconpath write SOURCE... --out PACK [--grid CELLS]
// iconpath show PACK

import cli
import io
import scan
import system
import ./comparison
import ./corner_rules
import ./corners
import ./design
import ./encoder
import ./legacy { Legacy }
import ./listing
import ./pack { Grid, Pack }
import ./promises
import ./report
import ./snap
import ./source

// Nothing is saved until it has passed the comparison, and the report on it has been printed.
// That report is on the same designs, with their corners, and the same points and sizes.
claim before io.save(_, bytes, _) {
  any comparison.compare(snapped, _) returned passed {
    passed.bytes == bytes and any report.text(cornered, reported, sizes) returned text {
      any prepare_all(_, _) returned icons { icons.cornered == cornered }
        and reported == snapped
        and sizes == passed
        and io.write_stdout(text) returned _
    }
  }
}

// What's saved goes where the command line said. It decodes to the icons of the sources that were
// named there, all of them and in order, on the grid that was asked for, with every promise kept.
// Nothing has been added to them but the corners that corner_rules.stet allows.
claim before io.save(path, bytes, _) {
  any cli.read<Options>(_, _, _, _, _) returned options {
    options.command is :write(asked)
      and path == asked.out.path()
      and any prepare_all(_, _) returned icons {
        were_read_from(asked.sources, icons.designs)
          and any Legacy.decode(given) returned decoded {
            given == bytes
              and corner_rules.hold_for_all(icons.designs, icons.cornered, asked.grid)
              and promises.hold_for_pack(icons.cornered, decoded.pack, asked.grid)
          }
      }
  }
}

spec fn was_read_from(file: cli.File, designs: [design.Icon]) -> Bool {
  any io.read(from, _) returned contents {
    from == file.path() and any source.read_icons(name, text, _) returned icons {
      name == file.text() and text.bytes == contents and icons == designs
    }
  }
}

// The designs are those of the first file, then those of the second, and so on.
spec fn were_read_from(files: [cli.File], designs: [design.Icon]) -> Bool {
  any parts: List<List<design.Icon>> {
    parts.size == files.size
      and designs == parts.flat_map(part => part)
      and every i, file in files { was_read_from(file, parts[i]) }
  }
}

// By then one report has been printed, which names each outline that has collapsed in those bytes.
claim before io.save(_, bytes, _) {
  io.write_stdout.calls.size == 1 and any io.write_stdout(printed) returned _ {
    any Legacy.decode(given) returned decoded {
      given == bytes and report.announces_every_collapse(printed, decoded.pack)
    }
  }
}

// The pack never replaces one of its own sources.
claim before io.save(path, _, _) {
  any cli.read<Options>(_, _, _, _, _) returned options {
    options.command is :write(asked)
      and every file in asked.sources { io.is_same_file(file.path(), path) returned false }
  }
}

// Nor does it replace any other file that has something in it and doesn't begin as a pack. Printing
// the report can take any time, so what counts is a look at the file after that.
claim before io.save(path, _, _) {
  after io.write_stdout(_) returned _ { was_found_replaceable(path) }
}

spec fn was_found_replaceable(path: Path) -> Bool {
  any io.stat(at) returned found {
    at == path
      and if found is some(stat) and stat.kind is :file {
        every contents: List<u8> {
          if io.holds(path.display(), contents) {
            contents.is_empty() or contents.starts_with("ICP1")
          }
        }
      }
  }
}

claim never uses files except [files.read, io.save]

// Writes vector icons in a compact byte format.
data Options { command: Command }

type Command =
  | write(Write)          // snap and encode icons, and report on them
  | show(pack: cli.File)  // print what the old decoder reads from a pack

type Sources = List<cli.File> where it.size > 0

data Write {
  sources: Sources,  // the designers' icons, in SVG files or text
  out: cli.File,     // the pack to write
  grid: Grid = 240,  // cells across each icon, an even number
}

Options is cli.Cli { command as "COMMAND" }

Write is cli.Cli {
  sources as "SOURCE", out as "-o --out PACK", grid as "-g --grid CELLS"
}

table Trouble  | exit_code: u8 {
  bad_input    | 1
  cannot_start | 2
  cannot_write | 3
  mismatch     | 4
}

// Each message is a line of standard error.
type Failure { trouble: Trouble, messages: List<Text> } where messages.size > 0

fn failure(trouble: Trouble, message: Str) -> Failure { Failure { trouble, messages: [message] } }

fn read_input(file: cli.File) -> List<u8> {
  io.read(file.path()) catch e { fail failure(:cannot_start, e.unquoted()) }
}

fn read_designs(file: cli.File, edit names: Set<Text>) -> List<design.Icon> {
  bytes = read_input(file)
  text = bytes.utf8() else fail failure(:bad_input, "{file}: it isn't UTF-8 text")
  source.read_icons(file.text(), text, edit names) catch e {
    fail failure(:bad_input, match e {
      scan.ParseError(at) => "{file}:{at.line}:{at.column}: {at.message}"
      source.BadFileName(bad) => "{file}: {bad.message}"
    })
  }
}

// The same icons as they were read, with their corners, and on the grid.
data Icons {
  designs: ProofOnly<List<design.Icon>>,
  cornered: List<design.Icon>,
  snapped: List<pack.Icon>,
}

spec fn Icons.keep_the_rules(self, grid: Grid) -> Bool {
  corner_rules.hold_for_all(@designs, @cornered, grid)
    and @snapped.size == @cornered.size
    and every n, icon in @cornered { promises.hold_for_icon(icon, @snapped[n], grid) }
}

// Takes a source through every step that can find a mistake in it.
fn prepare(file: cli.File, grid: Grid, edit names: Set<Text>) -> Icons {
  claim if succeeds {
    was_read_from(file, result.designs) and result.keep_the_rules(grid)
  }

  claim every io.read(from, _) returned _ { from == file.path() }

  designs = read_designs(file, edit names)
  cornered = corners.add_to_all(designs, grid) catch e {
    reason = "keeping its shared edges shut takes over {corners.max_corners.with_commas()} corners"
    fail failure(:bad_input, "{file}: {e.icon}: {reason}")
  }

  snapped = snap.snap_pack(cornered, grid) catch e {
    reason = "a point is outside -32768 to 32767 cells on this grid"
    fail failure(:bad_input, "{file}: {e.icon}: {reason}")
  }

  Icons { designs: proof_only(designs), cornered, snapped: snapped.icons }
}

// It carries on past a source that fails, so that each of those gets its line.
fn prepare_all(files: [cli.File], grid: Grid) -> Icons {
  claim if succeeds {
    were_read_from(files, result.designs) and result.keep_the_rules(grid)
  }

  // It reads nothing but these files, so `--out` need only be compared with them.
  claim every io.read(from, _) returned _ {
    any file in files { from == file.path() }
  }

  spec var parts = List<List<design.Icon>>()
  var all = Icons { designs: proof_only([]), cornered: [], snapped: [] }, names = Set<Text>()
  var trouble = Trouble.bad_input, messages = List<Text>()
  for done, file in files {
    // The rules are about one icon at a time, so they survive joining the lists.
    invariant all.keep_the_rules(grid)
    invariant all.designs == parts.flat_map(part => part)
    invariant if messages.is_empty() {
      parts.size == done and every i in 0..done { was_read_from(files[i], parts[i]) }
    }

    icons = prepare(file, grid, edit names) catch e {
      if e.trouble is :cannot_start { trouble = :cannot_start }
      messages.append(e.messages)
      continue
    }

    spec parts = parts + [icons.designs]
    all.designs = proof_only(all.designs + icons.designs)
    all.cornered.append(icons.cornered)
    all.snapped.append(icons.snapped)
  }

  if not messages.is_empty() { fail Failure { trouble, messages } }
  all
}

fn refuse_if_source(sources: [cli.File], out: Path) {
  claim if succeeds {
    every file in sources { io.is_same_file(file.path(), out) returned false }
  }

  for file in sources {
    is_same = io.is_same_file(file.path(), out) catch e {
      fail failure(:cannot_write, e.unquoted())
    }

    if is_same {
      fail failure(:cannot_start, "--out would overwrite the source")
    }
  }
}

// A file may be replaced if it's empty or begins as a pack. Folders, pipes and devices are left to
// the save, so this never waits for one.
fn refuse_unless_replaceable(out: cli.File) {
  claim if succeeds { was_found_replaceable(out.path()) }

  found = io.stat(out.path()) catch e { fail failure(:cannot_write, e.unquoted()) }
  if found?.kind is not some(:file) { return }

  var start = List.filled(pack.signature.size, u8(0))
  size = io.open(out.path()).read_at(0, edit start) catch e {
    fail failure(:cannot_start, e.unquoted())
  }

  if size > 0 and start[..size] != pack.signature.bytes {
    fail failure(:cannot_start, "{out}: --out would overwrite a file that isn't a pack")
  }
}

fn print(text: Str) {
  claim if succeeds { io.write_stdout(text) returned _ }

  io.write_stdout(text) catch e { fail failure(:cannot_write, e.unquoted()) }
}

fn write(options: Write) {
  icons = prepare_all(options.sources, options.grid)
  out = options.out.path()
  refuse_if_source(options.sources, out)
  refuse_unless_replaceable(options.out)

  snapped = Pack { grid: options.grid, icons: icons.snapped }
  compared = comparison.compare(snapped, encoder.encode(snapped)) catch e {
    fail failure(:mismatch, "{e.message}, so nothing was written")
  }

  // The report comes first, so that no pack is written whose report was lost.
  print(report.text(icons.cornered, snapped, compared))

  // A file may have been put there while the report was waiting for its reader.
  refuse_unless_replaceable(options.out)
  io.save(out, compared.bytes) catch e { fail failure(:cannot_write, e.unquoted()) }
}

fn show(file: cli.File) {
  bytes = read_input(file)
  decoded = Legacy.decode(bytes) catch e {
    fail failure(:bad_input, "{file}: {e.problem} (after {e.offset.with_noun("byte", "bytes")})")
  }

  print(listing.text(decoded.pack))
}

fn run(command: Command) {
  match command {
    :write(options) => write(options)
    :show(file) => show(file)
  }
}

fn main() -> u8 {
  // `write` exits with 0 just when its pack has been saved.
  claim cli.read<Options> called
  claim every cli.read<Options>(_, _, _, _, _) returned options {
    (options.command is :write(_) and result == 0) == (io.save returned _)
  }

  options = cli.read<Options>("iconpath") catch e { return cli.report(e) }
  run(options.command) catch e {
    for message in e.messages { Log.line("iconpath: {system.unquoted_line(message)}") }
    return e.trouble.exit_code
  }

  0
}
