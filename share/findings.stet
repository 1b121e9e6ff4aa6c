// What a volunteer writes down about a plot.
import json { Json }

pub type Percent = Int where 0 <= it <= 100, "Enter a percentage from 0 to 100."

pub type Note = Text where it.char_count() <= 1_000, "Keep it to 1,000 characters."

// These tell the tenant what to work on. They don't decide whether the plot passes.
pub table Concern | label: Str {
  weeds           | "Weeds going to seed"
  brambles        | "Brambles or long grass"
  paths           | "Paths not clear"
  rubbish         | "Rubbish on the plot"
}

pub type Concerns = List<Concern> where it.size <= Concern.all.size, "Tick each one only once."

pub data Findings { cultivated: Percent, concerns: Concerns = [], note: Note = "" }

// The tenant is shown all of it.
pub Findings is Json
