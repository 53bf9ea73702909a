// One bay's weather: its light, its cloud, and whatever falls from that.
import ../rules/weather { Cloud, Sky, Weather, full_cloud, heavy_cloud }

// A cloud has a puff for each of its measures, which are added from the middle outward.
const puffs = [(205, 138), (138, 166), (268, 168), (200, 188), (92, 204), (310, 206)]

pub view CloudBank(cloud: Cloud) {
  <g class="bank" class.heavy={cloud >= heavy_cloud} class.full={cloud == full_cloud}>
    for i, (x, y) in puffs[..cloud] key i {
      <g transform="translate({x} {y}) scale({if i % 2 == 0 { 1 } else { -1 }} 1)">
        <g class="puff" style.animation-delay="{-1300 * i}ms">
          <path d="M-48 22A19 19 0 0 1 -46 -15A27 27 0 0 1 2 -28A22 22 0 0 1 40 -12A17 17 0 0 1 48 22Z"/>
          <path
            class="underside"
            d="M-64 10Q-30 18 -8 10Q24 18 60 10Q57 20 48 22H-48Q-60 20 -64 10Z"
          />
        </g>
      </g>
    }
  </g>
}

pub view Light(weather: Weather, is_lit: Bool, is_evening: Bool) {
  <path
    class="wash sunbeams"
    class.showing={weather.sky == :sunshine and not is_evening}
    fill="url(#sunbeam)"
    d="M121 210H159L135 530H20ZM181 190H219L255 530H150ZM241 210H279L385 530H272Z"
  />
  <rect
    class="wash glow"
    class.showing={weather.air == :warm}
    y="250"
    width="400"
    height="280"
    fill="url(#heat)"
  />
  <g class="wash frost" class.showing={weather.air == :freezing}>
    <rect y="300" width="400" height="230" fill="url(#rime)"/>
    <path fill="#e8f5ff" d="M16 262l5 44l5-50l4 24l4-34H16ZM384 262l-5 44l-5-50l-4 24l-4-34H384Z"/>
  </g>
  if is_lit {
    for i in 0..6 {
      <circle
        class="steam"
        cx={70 + i % 2 * 260}
        cy="510"
        r="30"
        fill="url(#vapor)"
        style.animation-delay="{-700 * i}ms"
      />
    }
  }
}

pub view Fall(sky: Sky) {
  match sky {
    :rain => <Rain/>
    :snow => <Snow/>
    :mist => <Mist/>
    :thunder => <path
      class="lightning"
      d="M176 200L146 286H172L140 372L208 262H180L208 200ZM290 215L274 268H290L272 322L314 254H297L311 215Z"
    />
    else => {}
  }
}

// Scatters the drops by strides that share no factor with the space, so that they don't line up.
fn scattered(index: Int) -> (Int, Int) { (62 + index * 107 % 280, 200 + index * index * 37 % 265) }

view Rain() {
  <g class="rain">
    for i in 0..56 {
      (x, y) = scattered(i)
      <line x1={x} y1={y} x2={x - 3} y2={y + 18} style.animation-delay="{-83 * i}ms"/>
    }
  </g>
}

view Snow() {
  <g class="snow">
    for i in 0..56 {
      (x, y) = scattered(i)
      <circle cx={x} cy={y} r={2 + i % 3} style.animation-delay="{-370 * i}ms"/>
    }
  </g>
}

view Mist() {
  <g class="mist" fill="url(#vapor)">
    for i in 0..6 {
      <ellipse
        cx={180 + i % 2 * 40}
        cy={130 + i * 72}
        rx={min(70 + i * 32, 170)}
        ry="34"
        style.animation-delay="{-1700 * i}ms"
      />
    }
  </g>
}
