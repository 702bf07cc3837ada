// Hands the sections of the results between the cores that fill them and the one that writes them.
// Each file has a section for each batch of cases, and the sections are numbered across all the
// files.
import tasks
import ./packed_findings { PackedFindings }

// A batch's findings are worked out for its first section, and are handed on to its later ones.
// They stay none if the batch has a mistake.
pub data Section { number: Size, bytes: List<u8>, findings: PackedFindings? }

pub type Job = fill(Section) | write(Section) | stop

pub data Totals { changes: Size = 0, conflicts: Size = 0, edits: Size = 0 }

pub locked port Belt = Sections { next_job, put_filled, put_written, totals }

pub port type Sections {
  count: Size,
  started: Size = 0,
  spare: List<List<u8>>,
  filled: List<Section> = [],
  kept: List<PackedFindings?>,
  sums: Totals = Totals {},
  changed: tasks.Notify,
}

// `changed` is woken when there may be a new job. Sections are written in order, and there are no
// more buffers than batches, so a section is only started once its batch's last one is written.
pub fn Sections.new(files: Size, batches: Size, buffers: Size, changed: tasks.Notify) -> Sections {
  Sections {
    count: files * batches,
    spare: List.filled(min(buffers, batches), List<u8>()),
    kept: List.filled_by(batches, _ => none),
    changed,
  }
}

// The writer passes the number of the section that it's waiting for, and fills others meanwhile.
internal fn Sections.next_job(edit self, wanted: Size?) -> Job? {
  if @filled.find_where(section => section.number == wanted) is some(at) {
    return :write(@filled.swap_remove(at))
  }

  if @started == @count {
    return if wanted is none { :stop } else { none }
  }

  (number, bytes) = (@started, try @spare.pop())
  @started += 1
  :fill(Section { number, bytes, findings: @kept[number % @kept.size].take() })
}

internal fn Sections.put_filled(edit self, take section: Section) {
  @filled.push(section)
  @changed.wake_all()
}

internal fn Sections.put_written(edit self, take section: Section) {
  Section { number, bytes, findings } = take section
  if number < @kept.size and findings is some(found) {
    @sums.changes += found.change_count()
    @sums.conflicts += found.conflict_count()
    @sums.edits += found.edit_count()
  }

  @kept[number % @kept.size] = findings
  @spare.push(bytes)
  @changed.wake_all()
}

internal fn Sections.totals(self) -> Totals { @sums }
