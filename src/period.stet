// A stretch of time, which includes its start but not its end.
pub data Period { from: Moment, to: Moment }

pub fn Period.has(self, moment: Moment) -> Bool { @from <= moment < @to }

pub fn Period.is_empty(self) -> Bool { @to <= @from }

// The shortest period that includes both.
pub fn Period.joined_with(self, other: Period) -> Period {
  Period { from: min(@from, other.from), to: max(@to, other.to) }
}

pub type WindowLength = Duration where it >= 1s, "must be at least 1s"

// Cuts the period into windows to fetch, of which the last may be shorter.
pub fn Period.windows(self, length: WindowLength) -> List<Period> {
  // No moment is skipped or fetched twice, and none is added.
  claim every moment: Moment { @has(moment) == result.any(window => window.has(moment)) }
  claim every i in 0..result.size {
    every j in 0..i { result[j].to <= result[i].from }
  }

  var all = List<Period>(), start = @from
  while start < @to {
    end = min(start + length, @to)
    all.push(Period { from: start, to: end })
    start = end
  }

  all
}
