// The levers that the steward has pencilled in, and what a morning makes of them.
import ./calendar { Day, last_day }
import ./hall { Bay, ByBay, Levers }

const shut_and_cold = ByBay { west: Levers {}, middle: Levers {}, east: Levers {} }

// A day keeps its pencilling once it has come, so that the clerk can tell what was left cold.
pub data Plan { days: [ByBay<Levers>; last_day] = [shut_and_cold; last_day] }

pub fn Plan.for_day(self, day: Day) -> edit ByBay<Levers> { @days[day - 1] }

pub fn Plan.is_blank_after(self, today: Day) -> Bool {
  @days[today..].all(levers => levers == shut_and_cold)
}

pub fn Plan.rub_out_after(edit self, today: Day) { @days[today..].fill(shut_and_cold) }

// Furnaces are lit from West to East while the coal lasts.
pub fn as_coal_allows(pencilled: ByBay<Levers>, coal: Int) -> ByBay<Levers> {
  west = fueled(pencilled.west, coal)
  middle = fueled(pencilled.middle, coal - Int(west.is_lit))
  east = fueled(pencilled.east, coal - Int(west.is_lit) - Int(middle.is_lit))
  ByBay { west, middle, east }
}

fn fueled(levers: Levers, coal: Int) -> Levers {
  Levers { ..levers, is_lit: levers.is_lit and coal > 0 }
}
