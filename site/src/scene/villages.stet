import ../rules/hall { Village }

// Where the middle of each village's street is, within its bay.
table site(village: Village) -> (Int, Int) {
  :banister   => (82, 370)
  :threshold  => (314, 522)
  :trencher   => (200, 374)
  :underboard => (196, 530)
  :footstool  => (118, 477)
  :cushion    => (298, 397)
}

pub table livery(village: Village) -> Literal {
  :banister   => "#3f78ad"
  :threshold  => "#4c7f45"
  :trencher   => "#b57a1e"
  :underboard => "#8457a3"
  :footstool  => "#c2562f"
  :cushion    => "#2a8585"
}

// Each house's x, and the height of its walls.
const houses = [(-48, 15), (-25, 24), (25, 20), (47, 14), (0, 17)]

pub view Hamlet(village: Village) {
  live place = site(village)

  // Every other village is mirrored, so that neighbors don't look alike.
  live facing = if Int(village) % 2 == 0 { 1 } else { -1 }

  <g transform="translate({@place.0} {@place.1}) scale({@facing} 1)" style.color={livery(village)}>
    <path class="plaster" d="M6 0V-38H18V0Z"/>
    <path class="roof" d="M3 -38L12 -60L21 -38Z"/>
    <circle class="lamp" cx="12" cy="-32" r="2.5"/>
    for (x, height) in houses key x {
      <g transform="translate({x} {-height})">
        <rect class="plaster" x="-9" width="18" height={height}/>
        <path class="roof" d="M-12 1L0 -12L12 1Z"/>
        <path class="lamp" d="M-6 5h4v5h-4ZM2 5h4v5h-4Z"/>
      </g>
    }
  </g>
}

pub view Signpost(village: Village) {
  live place = site(village)
  live is_on_floor = @place.1 > 500

  <text
    class.by-west-pier={@place.0 < 100}
    class.by-east-pier={@place.0 > 300}
    class.below={not @is_on_floor}
    x={@place.0}
    y={@place.1 + (if @is_on_floor { -66 } else { 23 })}
  >
    {village.title}
  </text>
}
