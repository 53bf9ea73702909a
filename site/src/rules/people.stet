import ./hall { Village }

// Two people speak for each village.
pub table Person | full_name: Str   | trade: Str        | village: Village {
  odile          | "Odile Newel"    | "laundress"       | :banister
  fitch          | "Fitch Riser"    | "kite-maker"      | :banister
  bram           | "Bram Bristle"   | "moss farmer"     | :threshold
  gammer         | "Gammer Latch"   | "eldest"          | :threshold
  hob            | "Hob Saltcellar" | "barley reeve"    | :trencher
  marl           | "Marl Crumb"     | "miller"          | :trencher
  wren           | "Wren Trestle"   | "matchmaker"      | :underboard
  morel          | "Morel Dimmock"  | "mushroom grower" | :underboard
  tansy          | "Tansy Castor"   | "beekeeper"       | :footstool
  ulric          | "Ulric Tack"     | "brewer"          | :footstool
  damask         | "Lady Damask"    | "dowager"         | :cushion
  pip            | "Pip Tassel"     | "moth-herd"       | :cushion
}

pub fn Person.role(self) -> Text { "{@trade} of {@village.title}" }
