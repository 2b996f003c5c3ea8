// Why a rule refuses a change. A case's text is the size or the point of measure that's at fault.
pub type Refusal = no_sizes | duplicate_size(Text) | unknown_size(Text) | wrong_step_count(Text)
