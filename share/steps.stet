// The three steps of a warning.
pub table Step  | title: Str      | phrase: Str {
  friendly_word | "Friendly word" | "friendly word"
  first_notice  | "First notice"  | "first notice"
  final_notice  | "Final notice"  | "final notice"
}

pub table Step.next(self) -> Step? {
  :friendly_word => :first_notice
  :first_notice  => :final_notice
  :final_notice  => none
}

// A step has to be issued within this many calendar days of the failure that it's for.
pub const days_to_issue = 28
