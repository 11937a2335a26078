// When `write` may replace the file at --out, and what it leaves there if it fails.
import file_details
import server/scenarios {
  CommandResult, check_all_or_nothing, read_file, read_file_bytes, run_command, start_command,
  write_file,
}
import ./legacy { Legacy }
import ./main { earlier, refusal, with_tool, write_svg }
import ./samples { bytes_of }

// What may be replaced

test "the pack replaces none of its sources" with scenarios {
  with_tool(() => {
    write_file("b", "icon b 24")
    write_file("c", "icon c 24")
    for out in ["in", "b", "c"] {
      before = read_file(out)
      expect run_command("write in b c -o {out}") == refusal(2, "--out would overwrite the source")
      expect read_file(out) == before
    }
  })
}

test "a forgotten pack name destroys no design" with scenarios {
  with_tool(() => {
    write_svg("a.svg", "<path d='M8 5v14l11-7z'/>")
    write_svg("b.svg", "<path d='M2 2h8v8z'/>")
    design = read_file("a.svg")
    expect run_command("write --out a.svg b.svg")
      == refusal(2, "a.svg: --out would overwrite a file that isn't a pack")
    expect read_file("a.svg") == design

    write_file("empty.pack", "")
    stdout = """
      icon        old bytes  new bytes  saved
      a                  17         15    11%
      b                  15         12    20%
      whole file         39         34    12%

      Nothing collapsed.

      """
    expect run_command("write a.svg b.svg --out empty.pack") == CommandResult { stdout }
  })
}

test "a file is replaced just if it's empty or begins as a pack" (rest: List<u8>) with scenarios {
  start = each("", "I", "ICP", "ICP1", "ICP2", "icp1", " ICP1")
  before = concat([start, rest])
  with_tool(() => {
    write_file("out", before)
    ran = run_command("write in -o out")
    if before.is_empty() or before.starts_with("ICP1") {
      expect ran.exit_code == 0 and run_command("show out").stdout.starts_with("icon a 240\n")
    } else {
      expect ran == refusal(2, "out: --out would overwrite a file that isn't a pack")
      expect read_file_bytes("out") == before
    }
  })
}

test "a file that can't be read isn't replaced" with scenarios {
  before = each("", earlier)
  with_tool(() => {
    write_file("out", before)
    file_details.chmod("out", 0o200)
    expect run_command("write in -o out") == refusal(2, "out: access is denied")
    file_details.chmod("out", 0o600)
    expect read_file("out") == before
  })
}

// Runs that fail

test "no pack is written if the comparison fails" with scenarios {
  Legacy.encode.answer_next(bytes_of("08 0000"))
  with_tool(() => {
    expect run_command("write in -o out")
      == refusal(4, "the old encoding doesn't decode to the snapped points, so nothing was written")
    expect read_file("out") == earlier
  })
}

test "no pack is written if its report can't be printed" with scenarios {
  with_tool(() => {
    process = start_command("write in -o out")
    process.close_output()
    expect process.wait_for_exit(1m) == 3
    expect read_file("out") == earlier
  })
}

test "whatever fails, the pack is the earlier one or the new one" with scenarios {
  with_tool(() => check_all_or_nothing("write in -o out"))
}
