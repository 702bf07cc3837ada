// Saves the four files of results. Only one core can write, so the others work ahead of it.
import cores
import file_trees
import system
import tasks
import ./belt { Belt, Piece, Pieces, Totals }
import ./findings { findings_of }
import ./notices { add_notices }
import ./packed_findings { PackedFindings }
import ./sheets
import ./wording { Wording }

// The largest comes first, since the cases are worked out while it's being written.
table ResultFile | file_name: Str  | header: Str {
  notices        | "notices.txt"   | ""
  changes        | "changes.csv"   | sheets.changes_header
  conflicts      | "conflicts.csv" | sheets.conflicts_header
  edits          | "edits.csv"     | sheets.edits_header
}

// The docket has a mistake, or the program was told to stop.
pub data Abandoned {}

// The writer couldn't keep up with more.
const most_cores = 8
const buffers_per_core = 2

// The folder appears whole or not at all, and never replaces anything.
pub fn save_results(out: Path, wording: Wording) -> Totals {
  batches = wording.docket.batch_count()
  core_count = batches.clamp(1, min(cores.count(), most_cores))
  changed = tasks.Notify.new()
  with Belt = Pieces(ResultFile.all.size, batches, buffers_per_core * core_count, changed) {
    cores.each(core_count, core => {
      if core == 0 { return write_files(out, wording, changed) }
      while take changed.wait_for_item(() => Belt.next_job(none)) is :ok(:fill(piece)) {
        Belt.put_filled(filled(piece, wording))
      }
    })

    Belt.totals()
  }
}

fn write_files(out: Path, wording: Wording, changed: tasks.Notify) {
  batches = wording.docket.batch_count()
  options = system.TreeOptions { max_total_bytes: Size.largest(), mode: 0o666 }
  file_trees.save_tree_with(out, options, (edit tree) => {
    for position, file in ResultFile.all {
      tree.add_file(file.file_name, add => {
        add(file.header)
        for batch in 0..batches {
          piece = await_piece(position * batches + batch, wording, changed)
          if piece.findings is none { fail Abandoned {} }
          add(piece.bytes)
          Belt.put_written(piece)
        }
      })
    }
  })
}

fn await_piece(number: Size, wording: Wording, changed: tasks.Notify) -> Piece {
  loop {
    match take changed.wait_for_item(() => Belt.next_job(number)) {
      :ok(:write(piece)) => return piece
      :ok(:fill(piece)) => Belt.put_filled(filled(piece, wording))
      else => fail Abandoned {}
    }
  }
}

fn filled(take piece: Piece, wording: Wording) -> Piece {
  batches = wording.docket.batch_count()
  piece.bytes.clear()
  match ResultFile.all[piece.number / batches] {
    :notices => {
      findings = findings_of(wording.court, wording.docket, piece.number) catch _ { return piece }

      add_notices(edit piece.bytes, wording, findings)
      piece.findings = PackedFindings(findings)
    }
    :changes => if piece.findings is some(findings) {
      sheets.add_change_rows(edit piece.bytes, wording, findings.changes())
    }
    :conflicts => if piece.findings is some(findings) {
      sheets.add_conflict_rows(edit piece.bytes, wording, findings.conflicts())
    }
    :edits => if piece.findings is some(findings) {
      sheets.add_edit_rows(edit piece.bytes, wording, findings.edits())
    }
  }

  piece
}
