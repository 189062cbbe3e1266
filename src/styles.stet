// How problems and cautions look, in the panel, the dialogs and the footer.
import extra/tui { Style }

pub const problem_style = Style { color: :red, bold: true }
pub const caution_style = Style { color: :yellow }
