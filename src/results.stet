// Saves the four files of results. Only one core can write, so the others work ahead of it.
import cores
import file_trees
import system
import tasks
import ./belt { Belt, Section, Sections, Totals }
import ./findings { findings_of }
import ./notices { add_notices }
import ./packed_findings { PackedFindings }
import ./sheets
import ./wording { Wording }

// The largest comes first, since the cases are worked out while it's being written.
table ResultFile | file_name: Str  | header: Str {
  notices        | "notices.txt"   | ""
  changes        | "changes.csv"   | sheets.changes_header
  conflicts      | "conflicts.csv" | sheets.conflicts_header
  edits          | "edits.csv"     | sheets.edits_header
}

// The docket has a mistake, or the program was told to stop.
pub data Abandoned {}

// The writer couldn't keep up with more.
const most_cores = 8
const buffers_per_core = 2

// The folder appears whole or not at all, and never replaces anything.
pub fn save_results(out: Path, wording: Wording) -> Totals {
  batches = wording.docket.batch_count()
  core_count = batches.clamp(1, min(cores.count(), most_cores))
  changed = tasks.Notify.new()
  with Belt = Sections(ResultFile.all.size, batches, buffers_per_core * core_count, changed) {
    cores.each(core_count, core => {
      if core == 0 { return write_files(out, wording, changed) }
      while take changed.wait_for_item(() => Belt.next_job(none)) is :ok(:fill(section)) {
        Belt.put_filled(filled(section, wording))
      }
    })

    Belt.totals()
  }
}

fn write_files(out: Path, wording: Wording, changed: tasks.Notify) {
  batches = wording.docket.batch_count()
  options = system.TreeOptions { max_total_bytes: Size.largest(), mode: 0o666 }
  file_trees.save_tree_with(out, options, (edit tree) => {
    for position, file in ResultFile.all {
      tree.add_file(file.file_name, add => {
        add(file.header)
        for batch in 0..batches {
          section = await_section(position * batches + batch, wording, changed)
          if section.findings is none { fail Abandoned {} }
          add(section.bytes)
          Belt.put_written(section)
        }
      })
    }
  })
}

fn await_section(number: Size, wording: Wording, changed: tasks.Notify) -> Section {
  loop {
    match take changed.wait_for_item(() => Belt.next_job(number)) {
      :ok(:write(section)) => return section
      :ok(:fill(section)) => Belt.put_filled(filled(section, wording))
      else => fail Abandoned {}
    }
  }
}

fn filled(take section: Section, wording: Wording) -> Section {
  batches = wording.docket.batch_count()
  section.bytes.clear()
  match ResultFile.all[section.number / batches] {
    :notices => {
      findings = findings_of(wording.court, wording.docket, section.number) catch _ {
        return section
      }

      add_notices(edit section.bytes, wording, findings)
      section.findings = PackedFindings(findings)
    }
    :changes => if section.findings is some(findings) {
      sheets.add_change_rows(edit section.bytes, wording, findings.changes())
    }
    :conflicts => if section.findings is some(findings) {
      sheets.add_conflict_rows(edit section.bytes, wording, findings.conflicts())
    }
    :edits => if section.findings is some(findings) {
      sheets.add_edit_rows(edit section.bytes, wording, findings.edits())
    }
  }

  section
}
