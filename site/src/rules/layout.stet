// How a merchant's sheet is cut into equal pieces, each of which folds into one section.
import ./job { Job, Press }
import ./paper { Axis, Grams, Paper, Sheet }

// A piece is a grid of spreads. A spread is two leaves that meet at the spine, so four pages.
// `across` counts the spreads that lie side by side, and `along` those whose spines are in line.
pub table Fold | across: Int | along: Int | pages: Int | heaviest: Grams {
  folio        | 1           | 1          | 4          | 400
  quarto       | 1           | 2          | 8          | 170
  sexto        | 1           | 3          | 12         | 140
  octavo       | 2           | 2          | 16         | 130
  duodecimo    | 2           | 3          | 24         | 100
  sextodecimo  | 2           | 4          | 32         | 90
}

claim every fold: Fold {
  fold.pages == 4 * fold.across * fold.along and fold.pages > 0
}

pub type Refusal = too_large | against_grain | too_large_for_press | too_heavy

pub data Extent { width: Int, height: Int }

// The size of one piece as it lies on the sheet. Nothing is trimmed at the spine.
pub fn piece_size(job: Job, fold: Fold, spine: Axis) -> Extent {
  across = fold.across * (2 * job.width + 2 * job.trim)
  along = fold.along * (job.height + 2 * job.trim)
  match spine {
    :vertical => Extent { width: across, height: along }
    :horizontal => Extent { width: along, height: across }
  }
}

// Only this file can make a Layout, so every one that the page offers keeps these claims.
pub type Layout {
  pub readonly job: Job,
  pub readonly sheet: Sheet,
  pub readonly fold: Fold,
  pub readonly spine: Axis,
  pub readonly piece: Extent,
  pub readonly columns: Int,
  pub readonly rows: Int,
}
  claim @spine == @sheet.grain
  claim @piece == piece_size(@job, @fold, @spine)
  claim fills(@columns, @piece.width, @sheet.width - 2 * @job.sheet_margin)
  claim fills(@rows, @piece.height, @sheet.height - 2 * @job.sheet_margin)

// There is at least one piece, they all fit in the room, and one more would not.
spec fn fills(count: Int, length: Int, room: Int) -> Bool {
  count >= 1 and count * length <= room < (count + 1) * length
}

// Lays as many pieces on the sheet as will fit in rows, with their spines along the grain.
pub fn lay_out(job: Job, paper: Paper, fold: Fold) -> Layout fails Refusal {
  claim succeeds == is_workable(job, paper, fold)
  claim if succeeds {
    result.job == job and result.sheet == paper.sheet and result.fold == fold
  }

  sheet = paper.sheet
  room_across = sheet.width - 2 * job.sheet_margin
  room_down = sheet.height - 2 * job.sheet_margin
  piece = piece_size(job, fold, sheet.grain)

  if piece.width > room_across or piece.height > room_down {
    fits_if_turned = piece.height <= room_across and piece.width <= room_down
    fail if fits_if_turned { Refusal.against_grain } else { Refusal.too_large }
  }

  if not can_print(job.press, piece) { fail Refusal.too_large_for_press }
  if paper.grams > fold.heaviest { fail Refusal.too_heavy }

  (columns, rows) = (room_across / piece.width, room_down / piece.height)
  Layout { job, sheet, fold, spine: sheet.grain, piece, columns, rows }
}

// A piece can be fed to the press either way round.
fn can_print(press: Press, piece: Extent) -> Bool {
  min(piece.width, piece.height) <= press.short_side
    and max(piece.width, piece.height) <= press.long_side
}

// One piece fits the sheet with the grain, goes through the press and is light enough to fold.
pub spec fn is_workable(job: Job, paper: Paper, fold: Fold) -> Bool {
  Extent { width, height } = piece_size(job, fold, paper.sheet.grain)
  (short, long) = (job.press.short_side, job.press.long_side)

  width + 2 * job.sheet_margin <= paper.sheet.width
    and height + 2 * job.sheet_margin <= paper.sheet.height
    and ((width <= short and height <= long) or (width <= long and height <= short))
    and paper.grams <= fold.heaviest
}

pub fn Layout.pieces_per_sheet(self) -> Int {
  claim result >= 1

  @columns * @rows
}
