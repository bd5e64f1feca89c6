// The sentences that tell the learner how a reading stands.
import ./marks { Misfit }

pub fn of_misfit(misfit: Misfit) -> Text {
  match misfit {
    :too_short(columns) => "It leaves {columns.with_noun("column", "columns")} of the gap empty."
    :too_long(columns) => "It overruns the gap by {columns.with_noun("column", "columns")}."
    :loses_stroke => "It leaves out a stroke that survives."
    :cuts_smooth_stone => "It needs a stroke where the stone is smooth."
  }
}
