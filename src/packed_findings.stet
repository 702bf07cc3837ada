// A batch's findings, as they wait for their turn in the later files. Each is a row of numbers, in
// which a day is stored as its distance from a nearby one, since that takes fewer bits.
import ./counting { Count, Stage, Trace }
import ./edits { Edit, ListedEdit }
import ./findings { Findings }
import ./listings { ConflictKind, ListedChange, ListedConflict }
import ./packed { Packed, pack }
import ./revision { Dates, Recount }

pub type PackedFindings {
  pub readonly source: ProofOnly<Findings>,
  change_table: Packed<19>,
  conflict_table: Packed<11>,
  edit_table: Packed<5>,
}
  claim @change_table.size == @source.changes.size
  claim @conflict_table.size == @source.conflicts.size
  claim @edit_table.size == @source.edits.size
  claim every at, change in @source.changes { @change_table.rows[at] == change_to_row(change) }
  claim every at, conflict in @source.conflicts {
    @conflict_table.rows[at] == conflict_to_row(conflict)
  }
  claim every at, each in @source.edits { @edit_table.rows[at] == edit_to_row(each) }

// The sheets and the summary get the same findings as the notices.
pub fn PackedFindings.new(findings: Findings) -> PackedFindings {
  claim identical(result.source, findings)

  PackedFindings {
    source: proof_only(findings),
    change_table: pack(findings.changes.map(change_to_row)),
    conflict_table: pack(findings.conflicts.map(conflict_to_row)),
    edit_table: pack(findings.edits.map(edit_to_row)),
  }
}

pub fn PackedFindings.change_count(self) -> Size {
  claim result == @source.changes.size

  @change_table.size
}

pub fn PackedFindings.conflict_count(self) -> Size {
  claim result == @source.conflicts.size

  @conflict_table.size
}

pub fn PackedFindings.edit_count(self) -> Size {
  claim result == @source.edits.size

  @edit_table.size
}

pub fn PackedFindings.changes(self) -> List<ListedChange> {
  claim result == @source.changes

  List.filled_by(@change_table.size, at => change_from_row(@change_table.row(at)))
}

pub fn PackedFindings.conflicts(self) -> List<ListedConflict> {
  claim result == @source.conflicts

  List.filled_by(@conflict_table.size, at => conflict_from_row(@conflict_table.row(at)))
}

pub fn PackedFindings.edits(self) -> List<ListedEdit> {
  claim result == @source.edits

  List.filled_by(@edit_table.size, at => edit_from_row(@edit_table.row(at)))
}

inline fn change_to_row(change: ListedChange) -> [Int; 19] {
  ListedChange { case, filing, line, dates, recount, source, is_source_fixed } = change
  Recount { count, old_start, was, now } = recount
  [
    case,
    filing,
    line,
    source,
    Int(is_source_fixed),
    count.method,
    count.period,
    count.start,
    count.start - old_start,
    now.end,
    now.end - now.period_end,
    now.end - now.rolled,
    now.end - now.delivery_end,
    now.end - was.period_end,
    now.end - was.rolled,
    now.end - was.delivery_end,
    now.end - was.end,
    dates.was - was.end,
    dates.now - now.end,
  ]
}

// A column whose name begins with `since` has the days from that stage to the new count's end.
inline fn change_from_row(row: [Int; 19]) -> ListedChange {
  [
    case,
    filing,
    line,
    source,
    is_source_fixed,
    method,
    period,
    start,
    start_moved,
    end,
    since_period_end,
    since_rolled,
    since_delivery_end,
    since_old_period_end,
    since_old_rolled,
    since_old_delivery_end,
    since_old_end,
    old_date_offset,
    new_date_offset,
  ] = row
  now = Trace {
    period_end: i32(end - since_period_end),
    rolled: i32(end - since_rolled),
    delivery_end: i32(end - since_delivery_end),
    end: i32(end),
  }

  was = Trace {
    period_end: i32(end - since_old_period_end),
    rolled: i32(end - since_old_rolled),
    delivery_end: i32(end - since_old_delivery_end),
    end: i32(end - since_old_end),
  }

  count = Count { method, start: i32(start), period: i32(period) }
  ListedChange {
    case,
    filing,
    line,
    dates: Dates { was: i32(was.end + old_date_offset), now: i32(end + new_date_offset) },
    recount: Recount { count, old_start: i32(start - start_moved), was, now },
    source,
    is_source_fixed: is_source_fixed == 1,
  }
}

inline fn conflict_to_row(conflict: ListedConflict) -> [Int; 11] {
  ListedConflict { kind, case, filing, line, dates, other, other_filing, method, cause } = conflict
  [
    Int(kind),
    case,
    filing,
    line,
    other_filing,
    method,
    Int(cause),
    dates.now,
    dates.now - dates.was,
    dates.now - other.now,
    other.now - other.was,
  ]
}

inline fn conflict_from_row(row: [Int; 11]) -> ListedConflict {
  [kind, case, filing, line, other_filing, method, cause, now, moved, lead, other_moved] = row
  ListedConflict {
    kind: ConflictKind.all[kind],
    case,
    filing,
    line,
    dates: Dates { was: i32(now - moved), now: i32(now) },
    other: Dates { was: i32(now - lead - other_moved), now: i32(now - lead) },
    other_filing,
    method,
    cause: Stage.all[cause],
  }
}

inline fn edit_to_row(listing: ListedEdit) -> [Int; 5] {
  ListedEdit { case, filing, line, needed } = listing
  match needed {
    :empty_reset_from => [case, filing, line, 0, 0]
    :set_fixed(day) => [case, filing, line, 1, day]
  }
}

inline fn edit_from_row(row: [Int; 5]) -> ListedEdit {
  [case, filing, line, sets_fixed, day] = row
  needed: Edit = if sets_fixed == 1 { :set_fixed(i32(day)) } else { :empty_reset_from }
  ListedEdit { case, filing, line, needed }
}
