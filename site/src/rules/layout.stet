// How a merchant's sheet is cut into equal pieces, each of which is then folded.
import ./job { Job, Press }
import ./paper { Axis, Grams, Paper, Sheet }

// A piece is a grid of spreads. A spread is two leaves that meet at the spine, so four pages.
// `across` counts the spreads that lie side by side, and `along` those whose spines are in line.
pub table Fold | across: Int | along: Int | pages: Int | heaviest: Grams {
  folio        | 1           | 1          | 4          | 400
  quarto       | 1           | 2          | 8          | 170
  sexto        | 1           | 3          | 12         | 140
  octavo       | 2           | 2          | 16         | 130
  duodecimo    | 2           | 3          | 24         | 100
  sextodecimo  | 2           | 4          | 32         | 90
}

claim every fold: Fold {
  fold.pages == 4 * fold.across * fold.along and fold.pages > 0
}

pub type Refusal = too_large | against_grain | too_large_for_press | too_heavy

pub data Extent { width: Int, height: Int }

// The size of one piece as it lies on the sheet. Nothing is trimmed at the spine.
pub fn piece_size(job: Job, fold: Fold, spine: Axis) -> Extent {
  across = fold.across * (2 * job.width + 2 * job.trim)
  along = fold.along * (job.height + 2 * job.trim)
  match spine {
    :vertical => Extent { width: across, height: along }
    :horizontal => Extent { width: along, height: across }
  }
}

// Only this file can make a Layout, so every one that the page offers keeps these claims.
pub type Layout {
  pub readonly job: Job,
  pub readonly sheet: Sheet,
  pub readonly fold: Fold,
  pub readonly spine: Axis,
  pub readonly piece: Extent,
  pub readonly columns: Int,
  pub readonly rows: Int,
}
  claim @spine == @sheet.grain
  claim @piece == piece_size(@job, @fold, @spine)
  claim fills(@columns, @piece.width, @sheet.width - 2 * @job.sheet_margin)
  claim fills(@rows, @piece.height, @sheet.height - 2 * @job.sheet_margin)

// There is at least one piece, they all fit in the room, and one more would not.
spec fn fills(count: Int, length: Int, room: Int) -> Bool {
  count >= 1 and count * length <= room < (count + 1) * length
}

// Lays as many pieces on the sheet as will fit in rows, with their spines along the grain.
pub fn lay_out(job: Job, paper: Paper, fold: Fold) -> Layout fails Refusal {
  claim succeeds == is_workable(job, paper, fold)
  claim if succeeds {
    result.job == job and result.sheet == paper.sheet and result.fold == fold
  }

  claim if fails Refusal(refusal) { is_reason(refusal, job, paper, fold) }

  sheet = paper.sheet
  room_across = sheet.width - 2 * job.sheet_margin
  room_down = sheet.height - 2 * job.sheet_margin
  piece = piece_size(job, fold, sheet.grain)

  if piece.width > room_across or piece.height > room_down {
    fits_if_turned = piece.height <= room_across and piece.width <= room_down
    fail if fits_if_turned { Refusal.against_grain } else { Refusal.too_large }
  }

  if not can_print(job.press, piece) { fail Refusal.too_large_for_press }
  if paper.grams > fold.heaviest { fail Refusal.too_heavy }

  (columns, rows) = (room_across / piece.width, room_down / piece.height)
  Layout { job, sheet, fold, spine: sheet.grain, piece, columns, rows }
}

// A piece can be fed to the press either way round.
fn can_print(press: Press, piece: Extent) -> Bool {
  min(piece.width, piece.height) <= press.short_side
    and max(piece.width, piece.height) <= press.long_side
}

// One piece fits the sheet with the grain, goes through the press and is light enough to fold.
pub spec fn is_workable(job: Job, paper: Paper, fold: Fold) -> Bool {
  fits_sheet(job, paper.sheet, fold, paper.sheet.grain)
    and fits_press(job, fold)
    and paper.grams <= fold.heaviest
}

// The refusal is true, and is the first that applies of the sheet, the press and the weight.
pub spec fn is_reason(refusal: Refusal, job: Job, paper: Paper, fold: Fold) -> Bool {
  sheet = paper.sheet
  fits_with_grain = fits_sheet(job, sheet, fold, sheet.grain)
  fits_somehow =
    fits_sheet(job, sheet, fold, :horizontal) or fits_sheet(job, sheet, fold, :vertical)
  match refusal {
    :too_large => not fits_somehow
    :against_grain => fits_somehow and not fits_with_grain
    :too_large_for_press => fits_with_grain and not fits_press(job, fold)
    :too_heavy => fits_with_grain and fits_press(job, fold) and paper.grams > fold.heaviest
  }
}

// The paper that a piece's leaves and their trim take up, across the spine and along it. This
// doesn't call `piece_size`, so that a piece which is larger than it needs to be breaks a claim.
spec fn paper_needed(job: Job, fold: Fold) -> (Int, Int) {
  (leaf_width, leaf_height) = (job.width + job.trim, job.trim + job.height + job.trim)
  (2 * fold.across * leaf_width, fold.along * leaf_height)
}

spec fn fits_sheet(job: Job, sheet: Sheet, fold: Fold, spine: Axis) -> Bool {
  (across, along) = paper_needed(job, fold)
  margins = 2 * job.sheet_margin
  match spine {
    :vertical => across + margins <= sheet.width and along + margins <= sheet.height
    :horizontal => along + margins <= sheet.width and across + margins <= sheet.height
  }
}

spec fn fits_press(job: Job, fold: Fold) -> Bool {
  (across, along) = paper_needed(job, fold)
  (short, long) = (job.press.short_side, job.press.long_side)
  (across <= short and along <= long) or (across <= long and along <= short)
}

pub fn Layout.pieces_per_sheet(self) -> Int {
  claim result >= 1

  @columns * @rows
}

// While some paper can be folded, the page gives one reason for all those that can't: that no fold
// fits with the grain. The press or the weight is never what rules such a paper out.
pub proof fn a_paper_is_left_out_only_for_its_sheet(job: Job, left_out: Paper, offered: Paper) {
  require every fold: Fold { not is_workable(job, left_out, fold) }
  require any fold: Fold { is_workable(job, offered, fold) }
  claim every fold: Fold {
    not fits_sheet(job, left_out.sheet, fold, left_out.sheet.grain)
  }
}
