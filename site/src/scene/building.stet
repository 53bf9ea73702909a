// The stonework, and the machinery that's set into it. The floor is at y = 530.

pub view Outdoors() {
  <rect class="outdoors" width="1200" height="70"/>
  <circle class="orb" cx="395" cy="34" r="22"/>
  <path class="birds" d="M770 22q6-6 11 0q5-6 11 0M802 13q4-4 8 0q4-4 8 0M62 20q5-5 9 0q4-5 9 0"/>
}

pub view Wall() {
  <rect class="wall" y="60" width="400" height="470"/>
  <rect y="60" width="400" height="470" fill="url(#masonry)"/>
  <rect y="60" width="400" height="470" fill="url(#gloom)"/>
  <rect class="nightfall" y="60" width="400" height="470"/>
  for x in [140, 200, 260] {
    <g transform="translate({x} {if x == 200 { 0 } else { 22 }})">
      <path class="outdoors window" d="M-21 290V190Q-21 160 0 144Q21 160 21 190V290Z"/>
      <path class="leading" d="M0 178V290M-21 196L0 178L21 196M-21 228H21M-21 259H21"/>
    </g>
  }
}

pub view Arch() {
  <path class="stone" d="M-1 50H401V530H385V250Q380 110 200 72Q20 110 15 250V530H-1Z"/>
  <path class="rib" d="M385 530V250Q380 110 200 72Q20 110 15 250V530"/>
  <path
    class="trim"
    d="M-1 246H26L18 264H-1ZM401 246H374L382 264H401ZM-1 510H20L26 530H-1ZM401 510H380L374 530H401Z"
  />
  for x in [42, 358] { <circle class="rib" cx={x} cy="94" r="15"/> }
  <path class="slates" d="M-1 42H401V56H-1Z"/>
  <rect class="cellar" x="-1" y="530" width="402" height="70"/>
  <rect class="trim" x="-1" y="530" width="402" height="9"/>
}

pub view Vent(is_open: Bool) {
  <g class="vent" class.open={is_open} transform="translate(200 42)">
    <rect class="shaft" x="-36" width="72" height="40"/>
    <path class="brass" d="M-43 -4h7v46h-7ZM36 -4h7v46h-7Z"/>
    for side in [1, -1] {
      <g transform="scale({side} 1) translate(-38 0)">
        <rect class="brass lid" y="-5" width="38" height="9" rx="2"/>
      </g>
    }
  </g>
}

pub view Furnace(is_lit: Bool) {
  <g class="furnace" class.lit={is_lit} transform="translate(200 596)">
    <path class="flue" d="M-130 -57V-34Q-130 -20 -116 -20H116Q130 -20 130 -34V-57"/>
    <path class="firebox" d="M-38 0V-22Q-38 -50 0 -50Q38 -50 38 -22V0Z"/>
    if is_lit {
      <path
        class="flame"
        fill="#f4702c"
        d="M-26 -3Q-32 -20 -18 -32Q-16 -22 -10 -22Q-10 -36 2 -45Q4 -30 12 -24Q18 -26 19 -33Q32 -18 26 -3Z"
      />
      <path class="flame" fill="#ffdc73" d="M-12 -3Q-15 -16 0 -28Q15 -16 12 -3Z"/>
    }
    <path class="grate" d="M-36 -12H36M-20 -12V0M-7 -12V0M7 -12V0M20 -12V0"/>
  </g>
}
