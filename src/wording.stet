// The sentences that tell the learner how a reading stands.
import ./marks { Misfit }

pub fn of_misfit(misfit: Misfit) -> Text {
  match misfit {
    :too_short(count) => "It leaves {columns(count)} of the gap empty."
    :too_long(count) => "It overruns the gap by {columns(count)}."
    :loses_stroke => "It leaves out a stroke that survives."
    :cuts_smooth_stone => "It needs a stroke where the stone is smooth."
    :dots_fall_short(count) =>
      "With letters that suit the marks, it leaves at least {columns(count)} empty."
    :dots_overrun(count) => "It overruns the gap by at least {columns(count)}."
    :dot_on_settled_letter => "It has a dot where the letter can be read."
    :no_letters_suit => "No letters in place of its dots make it fit."
  }
}

fn columns(count: Int) -> Text { count.with_noun("column", "columns") }
