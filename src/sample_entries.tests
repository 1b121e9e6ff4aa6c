// Entries for the tests that build a history by hand, with no server.
import ../share/calendar { Day, GraceDays }
import ../share/findings { Findings, Percent }
import ../share/targets { Target }
import ./history { Correction, Inspection, Plan }

pub fn inspection_on(day: Day, cultivated: Percent) -> Inspection {
  findings = Findings { cultivated }
  Inspection { made_on: day, recorded_on: day, inspector_id: "val", findings, pass_mark: 75 }
}

// Its targets are 25%, 50% and 75%, and fall ten growing days apart.
pub fn plan_on(day: Day) -> Plan {
  targets = [1, 2, 3].map(n => Target { percent: 25 * n, days: 10 * n })
  Plan { agreed_on: day, officer_id: "olive", targets }
}

// Its targets are 25%, 50% and so on.
pub fn correction_on(day: Day, days: [GraceDays]) -> Correction {
  targets = List.filled_by(days.size, i => Target { percent: 25 * (i + 1), days: days[i] })
  Correction { corrected_on: day, officer_id: "olive", targets }
}
