// The site's own standard, which the secretary sets.
import json { Json }
import ./calendar { GraceDays }
import ./findings { Percent }
import ./steps { Step }

pub data Policy {
  pass_mark: Percent = 75,
  friendly_word_days: GraceDays = 14,
  first_notice_days: GraceDays = 28,
  final_notice_days: GraceDays = 28,
}

// All of it is public, so the page gets it just as it's saved.
pub Policy is Json

pub fn Policy.grace_for(self, step: Step) -> GraceDays {
  match step {
    :friendly_word => @friendly_word_days
    :first_notice => @first_notice_days
    :final_notice => @final_notice_days
  }
}
