// These tests rewrite a mesh while the real main reads it. test/same_file.py tries the other guard.
import sim
import server/scenarios { CommandResult, run_command, write_file }
import ./command_line { refusal, square, with_tool }
import ./mesh_input { max_small_file_bytes }

// Returns the square, with this many bytes of cells that have no area between its two halves.
fn spread_out(first_depth: Str, last_depth: Str, gap_bytes: Size) -> Text {
  gap = ("cell 1 1 1 0".pad_end(499) + "\n").repeat(gap_bytes / 500)
  "{square}cell 1 2 3 {first_depth}\n{gap}cell 1 4 3 {last_depth}\nend\n"
}

// Two cores take turns, and the second comes to the last cell several reads after the first cell.
const long_gap = 2 * max_small_file_bytes
const changed = "\"mesh\": it has changed since it was read"

// Also returns whether the command got as far as that file operation.
fn run_with_rewrite(command: Str, operation: Int, new_mesh: Str) -> (CommandResult, Bool) {
  scenarios.wait(1s)  // The mesh wasn't saved in the same instant as it's rewritten.
  (outcome, rewrite) = sim.pause_at_file_operation(
    operation,
    1m,
    () => run_command(command),
    _ => write_file("mesh", new_mesh),
  )
  (outcome, rewrite is not none)
}

test "a mesh that's rewritten between its two cells is refused" with scenarios {
  with_tool(() => {
    write_file("mesh", spread_out("0", "1", long_gap))
    expect run_with_rewrite("mesh --stats", 7, spread_out("1", "0", long_gap))
      == (refusal(2, changed), true)
  })
}

// It makes fewer file operations than this.
table Reading | command: Str   | gap_bytes: Size | operations: Int {
  small       | "mesh"         | 0               | 12
  in_order    | "mesh --stats" | long_gap        | 50
  all_cores   | "mesh"         | long_gap        | 160
}

test "whenever a mesh is rewritten, it's refused or one whole version is mapped" with scenarios {
  set_time_limit(120s)
  with_tool(() => {
    reading = each(Reading.all)
    new_mesh = spread_out(each("1.5", "1.25", "1"), "0", reading.gap_bytes)
    write_file("mesh", new_mesh)
    new_map = run_command(reading.command)
    write_file("mesh", spread_out("0.0", "1", reading.gap_bytes))
    old_map = run_command(reading.command)
    expect old_map.exit_code == 0 and new_map.exit_code == 0

    operation = each(1..=reading.operations)
    (outcome, was_rewritten) = run_with_rewrite(reading.command, operation, new_mesh)
    if was_rewritten {
      expect operation < reading.operations
      if outcome != new_map { expect outcome == refusal(2, changed) }
    } else {
      expect outcome == old_map
    }
  })
}
