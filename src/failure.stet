// Why a run stopped. Each case holds the message for the user.
pub type Failure =
  | bad_input(Text)    // An option or an input is bad, and nothing was changed. It exits with 2.
  | not_saved(Text)    // The job was good, but couldn't be saved. It exits with 1.
  | not_printed(Text)  // The job was saved, but its sizes were lost. It exits with 1.
