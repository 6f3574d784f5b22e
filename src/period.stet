// A stretch of time, which includes its start but not its end.
pub data Period { from: Moment, to: Moment }

pub fn Period.has(self, moment: Moment) -> Bool { @from <= moment < @to }
