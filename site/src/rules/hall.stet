// The hall has three bays. Each has a vent in the roof, a furnace under the floor, and two villages
// that have to share its weather.

pub table Bay | title: Str {
  west        | "West"
  middle      | "Middle"
  east        | "East"
}

pub table Village | title: Str   | bay: Bay {
  banister        | "Banister"   | :west
  threshold       | "Threshold"  | :west
  trencher        | "Trencher"   | :middle
  underboard      | "Underboard" | :middle
  footstool       | "Footstool"  | :east
  cushion         | "Cushion"    | :east
}

pub data ByBay<T> { west: T, middle: T, east: T }

pub fn by_bay<T: Owned>(make: fn(Bay) -> T) -> ByBay<T> {
  ByBay { west: make(:west), middle: make(:middle), east: make(:east) }
}

pub fn ByBay.at(self, bay: Bay) -> edit T {
  match bay {
    :west => @west
    :middle => @middle
    :east => @east
  }
}

pub table Setting | lever: Str {
  open            | "vent"
  shut            | "vent"
  lit             | "furnace"
  cold            | "furnace"
}

pub table opposite(setting: Setting) -> Setting {
  :open => :shut
  :shut => :open
  :lit  => :cold
  :cold => :lit
}

// How one bay's vent and furnace are set.
pub data Levers { is_open: Bool = false, is_lit: Bool = false }

pub const all_levers: List<Levers> = [
  Levers {},
  Levers { is_open: true },
  Levers { is_lit: true },
  Levers { is_open: true, is_lit: true },
]

pub fn Levers.has(self, setting: Setting) -> Bool {
  match setting {
    :open => @is_open
    :shut => not @is_open
    :lit => @is_lit
    :cold => not @is_lit
  }
}

pub proof fn a_lever_is_set_one_way(levers: Levers, setting: Setting) {
  claim levers.has(setting) != levers.has(opposite(setting))
}
