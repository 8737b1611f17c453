// A flap in the air. It's only for show: the move that it shows has already been made or undone.
import math { pi }
import ./grid { Fold }
import ./paper { Paper }

const frame_count = 12

pub data Swing { unfolded: Paper, fold: Fold, is_opening: Bool, frame: Size = 0 }

// Returns the swing that makes or opens this paper's last fold, or none if it has no folds.
pub fn Swing.of_last_fold(folded: Paper, is_opening: Bool) -> Swing? {
  for index, move in reverse folded.moves {
    if move is :fold(fold) {
      return Swing { unfolded: folded.rewound(index), fold, is_opening }
    }
  }

  none
}

// Returns none once the flap has landed.
pub fn Swing.advanced(self) -> Swing? {
  if @frame + 1 < frame_count { Swing { ..self, frame: @frame + 1 } } else { none }
}

// How far over the flap is, seen from above: 0 when it's open, and 1 when it's folded.
pub fn Swing.progress(self) -> F64 {
  turned = (1.0 - (pi * F64(@frame + 1) / F64(frame_count + 1)).cos()) / 2.0
  if @is_opening { 1.0 - turned } else { turned }
}
