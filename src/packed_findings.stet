// A batch's findings, as they wait for their turn in the later files. Each is a row of numbers, in
// which a day is stored as its distance from a nearby one, since that takes fewer bits.
import ./conflicts { ConflictKind, OtherFiling }
import ./counting { Count, Stage, Trace }
import ./edits { Edit, ListedEdit }
import ./findings { Findings }
import ./listings { ListedChange, ListedConflict }
import ./packed { Packed, pack }
import ./revision { Dates, Recount }

pub type PackedFindings {
  pub readonly source: ProofOnly<Findings>,
  change_table: Packed<19>,
  conflict_table: Packed<11>,
  edit_table: Packed<5>,
}
  claim @change_table.size == @source.changes.size
  claim @conflict_table.size == @source.conflicts.size
  claim @edit_table.size == @source.edits.size
  claim every at, change in @source.changes { @change_table.rows[at] == change_to_row(change) }
  claim every at, conflict in @source.conflicts {
    @conflict_table.rows[at] == conflict_to_row(conflict)
  }
  claim every at, each in @source.edits { @edit_table.rows[at] == edit_to_row(each) }

// The sheets and the summary get the same findings as the notices.
pub fn PackedFindings.new(findings: Findings) -> PackedFindings {
  claim identical(result.source, findings)

  PackedFindings {
    source: proof_only(findings),
    change_table: pack(findings.changes.map(change_to_row)),
    conflict_table: pack(findings.conflicts.map(conflict_to_row)),
    edit_table: pack(findings.edits.map(edit_to_row)),
  }
}

pub fn PackedFindings.change_count(self) -> Size {
  claim result == @source.changes.size

  @change_table.size
}

pub fn PackedFindings.conflict_count(self) -> Size {
  claim result == @source.conflicts.size

  @conflict_table.size
}

pub fn PackedFindings.edit_count(self) -> Size {
  claim result == @source.edits.size

  @edit_table.size
}

pub fn PackedFindings.changes(self) -> List<ListedChange> {
  claim result == @source.changes

  List.filled_by(@change_table.size, at => change_from_row(@change_table.row(at)))
}

pub fn PackedFindings.conflicts(self) -> List<ListedConflict> {
  claim result == @source.conflicts

  List.filled_by(@conflict_table.size, at => conflict_from_row(@conflict_table.row(at)))
}

pub fn PackedFindings.edits(self) -> List<ListedEdit> {
  claim result == @source.edits

  List.filled_by(@edit_table.size, at => edit_from_row(@edit_table.row(at)))
}

inline fn change_to_row(change: ListedChange) -> [Int; 19] {
  ListedChange { case, filing, line, dates, recount, source, is_source_fixed } = change
  Recount { count, old_start, was, now } = recount
  [
    case,
    filing,
    line,
    source,
    Int(is_source_fixed),
    count.method,
    count.period,
    count.start,
    count.start - old_start,
    now.end,
    now.end - now.period_end,
    now.end - now.rolled,
    now.end - now.delivery_end,
    now.end - was.period_end,
    now.end - was.rolled,
    now.end - was.delivery_end,
    now.end - was.end,
    dates.was - was.end,
    dates.now - now.end,
  ]
}

// A column whose name begins with `since` has the days from that stage to the new count's end.
inline fn change_from_row(row: [Int; 19]) -> ListedChange {
  [
    case,
    filing,
    line,
    source,
    is_source_fixed,
    method,
    period,
    start,
    start_moved,
    end,
    since_period_end,
    since_rolled,
    since_delivery_end,
    since_old_period_end,
    since_old_rolled,
    since_old_delivery_end,
    since_old_end,
    old_date_offset,
    new_date_offset,
  ] = row
  now = Trace {
    period_end: i32(end - since_period_end),
    rolled: i32(end - since_rolled),
    delivery_end: i32(end - since_delivery_end),
    end: i32(end),
  }

  was = Trace {
    period_end: i32(end - since_old_period_end),
    rolled: i32(end - since_old_rolled),
    delivery_end: i32(end - since_old_delivery_end),
    end: i32(end - since_old_end),
  }

  count = Count { method, start: i32(start), period: i32(period) }
  ListedChange {
    case,
    filing,
    line,
    dates: Dates { was: i32(was.end + old_date_offset), now: i32(end + new_date_offset) },
    recount: Recount { count, old_start: i32(start - start_moved), was, now },
    source,
    is_source_fixed: is_source_fixed == 1,
  }
}

// The columns that a conflict's kind takes. Each kind leaves those that it doesn't need at 0, which
// takes no bits. `lead` is the days from the date in the kind to the deadline's new date, and
// `moved` is how far the date in the kind moved.
data KindColumns {
  tag: Int,
  name: Int = 0,
  method: Int = 0,
  cause: Int = 0,
  lead: Int = 0,
  moved: Int = 0,
}

inline fn kind_to_columns(kind: ConflictKind, now: Int) -> KindColumns {
  match kind {
    :reply_before_filing(filing) => filing_to_columns(0, filing, now)
    :crosses_fixed_date(fixed) => filing_to_columns(1, fixed, now)
    :fixed_on_closed_day => KindColumns { tag: 2 }
    :fixed_against_count(counted, method, cause) => KindColumns {
      tag: 3,
      method,
      cause: Int(cause),
      lead: now - counted.now,
      moved: counted.now - counted.was,
    }
    :moved_into_past => KindColumns { tag: 4 }
    :reaches_starting_day(start, method) => KindColumns { tag: 5, method, lead: now - start }
    :reply_on_same_day(filing) => filing_to_columns(6, filing, now)
  }
}

inline fn filing_to_columns(tag: Int, filing: OtherFiling, now: Int) -> KindColumns {
  OtherFiling { name, dates } = filing
  KindColumns { tag, name, lead: now - dates.now, moved: dates.now - dates.was }
}

inline fn kind_from_columns(columns: KindColumns, now: Int) -> ConflictKind {
  KindColumns { tag, name, method, cause, lead, moved } = columns
  dates = Dates { was: i32(now - lead - moved), now: i32(now - lead) }
  match tag {
    0 => :reply_before_filing(OtherFiling { name, dates })
    1 => :crosses_fixed_date(OtherFiling { name, dates })
    2 => :fixed_on_closed_day
    3 => :fixed_against_count(dates, method, Stage.all[cause])
    4 => :moved_into_past
    5 => :reaches_starting_day(dates.now, method)
    6 => :reply_on_same_day(OtherFiling { name, dates })
    else => panic("a packed conflict has one of the tags above")
  }
}

inline fn conflict_to_row(conflict: ListedConflict) -> [Int; 11] {
  ListedConflict { case, filing, line, dates, kind } = conflict
  KindColumns { tag, name, method, cause, lead, moved } = kind_to_columns(kind, dates.now)
  [case, filing, line, dates.now, dates.now - dates.was, tag, name, method, cause, lead, moved]
}

inline fn conflict_from_row(row: [Int; 11]) -> ListedConflict {
  [case, filing, line, now, own_moved, tag, name, method, cause, lead, moved] = row
  dates = Dates { was: i32(now - own_moved), now: i32(now) }
  kind = kind_from_columns(KindColumns { tag, name, method, cause, lead, moved }, now)
  ListedConflict { case, filing, line, dates, kind }
}

inline fn edit_to_row(listing: ListedEdit) -> [Int; 5] {
  ListedEdit { case, filing, line, needed } = listing
  match needed {
    :empty_reset_from => [case, filing, line, 0, 0]
    :set_fixed(day) => [case, filing, line, 1, day]
  }
}

inline fn edit_from_row(row: [Int; 5]) -> ListedEdit {
  [case, filing, line, sets_fixed, day] = row
  needed: Edit = if sets_fixed == 1 { :set_fixed(i32(day)) } else { :empty_reset_from }
  ListedEdit { case, filing, line, needed }
}
