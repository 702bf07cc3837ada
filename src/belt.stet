// Hands the pieces of the results between the cores that fill them and the one that writes them.
// Each file has a piece for each batch of cases, and the pieces are numbered across all the files.
import tasks
import ./packed_findings { PackedFindings }

// A batch's findings are worked out for its first piece, and are handed on to its later ones.
// They stay none if the batch has a mistake.
pub data Piece { number: Size, bytes: List<u8>, findings: PackedFindings? }

pub type Job = fill(Piece) | write(Piece) | stop

pub data Totals { changes: Size = 0, conflicts: Size = 0, edits: Size = 0 }

pub locked port Belt = Pieces { next_job, put_filled, put_written, totals }

pub port type Pieces {
  count: Size,
  started: Size = 0,
  spare: List<List<u8>>,
  filled: List<Piece> = [],
  kept: List<PackedFindings?>,
  sums: Totals = Totals {},
  changed: tasks.Notify,
}

// `changed` is woken when there may be a new job. Pieces are written in order, and there are no
// more buffers than batches, so a piece is only started once its batch's last one is written.
pub fn Pieces.new(files: Size, batches: Size, buffers: Size, changed: tasks.Notify) -> Pieces {
  Pieces {
    count: files * batches,
    spare: List.filled(min(buffers, batches), List<u8>()),
    kept: List.filled_by(batches, _ => none),
    changed,
  }
}

// The writer passes the number of the piece that it's waiting for, and fills others meanwhile.
internal fn Pieces.next_job(edit self, wanted: Size?) -> Job? {
  if @filled.find_where(piece => piece.number == wanted) is some(at) {
    return :write(@filled.swap_remove(at))
  }

  if @started == @count {
    return if wanted is none { :stop } else { none }
  }

  (number, bytes) = (@started, try @spare.pop())
  @started += 1
  :fill(Piece { number, bytes, findings: @kept[number % @kept.size].take() })
}

internal fn Pieces.put_filled(edit self, take piece: Piece) {
  @filled.push(piece)
  @changed.wake_all()
}

internal fn Pieces.put_written(edit self, take piece: Piece) {
  Piece { number, bytes, findings } = take piece
  if number < @kept.size and findings is some(found) {
    @sums.changes += found.change_count()
    @sums.conflicts += found.conflict_count()
    @sums.edits += found.edit_count()
  }

  @kept[number % @kept.size] = findings
  @spare.push(bytes)
  @changed.wake_all()
}

internal fn Pieces.totals(self) -> Totals { @sums }
