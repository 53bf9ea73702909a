// Whoever built the hall left their furniture behind, and the villages have grown up on it.
import ../rules/hall { Bay }

pub view Furniture(bay: Bay) {
  match bay {
    :west => <Stair/>
    :middle => <Table/>
    :east => <Throne/>
  }
}

view Stair() {
  <path class="dark-wood" d="M268 530V385Q268 332 321 332Q374 332 374 385V530Z"/>
  <path class="grain" d="M294 340V530M321 332V530M348 340V530M268 392H374"/>
  <circle class="ring" cx="286" cy="432" r="9"/>
  <path
    class="rail"
    d="M15 286H140L240 452M140 286V370M165 328V402M190 369V434M215 410V466M240 452V498"
  />
  <circle class="gilt" cx="240" cy="446" r="8"/>
  <path class="wood" d="M15 370H152V402H177V434H202V466H227V498H250V530H15Z"/>
  <path class="carpet" d="M15 373H149V405H174V437H199V469H224V501H247V530"/>
  <path class="grain" d="M40 425H85V510H40ZM100 425H140L185 510H100Z"/>
  <rect class="field" x="254" y="521" width="122" height="9" rx="3"/>
}

view Table() {
  for x in [72, 328] {
    <path
      class="wood"
      transform="translate({x} 0)"
      d="M-11 400H11V428Q22 446 9 468L6 512L13 530H-13L-6 512L-9 468Q-22 446 -11 428Z"
    />
  }
  <rect class="dark-wood" x="54" y="396" width="292" height="20"/>
  <rect class="wood" x="36" y="384" width="328" height="14" rx="5"/>
  <path
    class="linen"
    d="M112 384H288V418L266 428L244 418L222 428L200 418L178 428L156 418L134 428L112 418Z"
  />
  <path class="pewter" d="M110 373H290L272 385H128Z"/>
  <path class="gilt" d="M48 286H100Q102 332 78 342V372L94 384H54L70 372V342Q46 332 48 286Z"/>
  <circle class="velvet" cx="74" cy="310" r="6"/>
  <path class="pewter" d="M308 384L314 330Q326 312 338 330L344 384Z"/>
  <g transform="translate(326 332)">
    <path class="linen sails" d="M-8 -34H8L-8 34H8ZM-34 -8V8L34 -8V8Z"/>
  </g>
  for (x, size) in [(112, 1.0), (292, 1.25), (272, 0.6)] key x {
    <g transform="translate({x} 530) scale({size})">
      <path class="linen" d="M-5 0L-3 -30H3L5 0Z"/>
      <path class="velvet" d="M-19 -27Q-16 -47 0 -47Q16 -47 19 -27Z"/>
      <path class="spots" d="M-9 -34h0M2 -41h0M9 -33h0"/>
    </g>
  }
}

view Throne() {
  <path
    class="gilt"
    d="M236 420V262L248 238L260 268Q285 262 300 226Q315 262 340 268L352 238L364 262V420Z"
  />
  <path class="dark-velvet" d="M252 420V288Q284 282 300 258Q316 282 348 288V420Z"/>
  <path class="buttons" d="M300 296h0M276 318h0M324 318h0M300 338h0"/>
  <path class="dark-wood" d="M228 430H372V530H354L350 478Q300 452 250 478L246 530H228Z"/>
  <rect class="gilt" x="220" y="424" width="158" height="14" rx="4"/>
  <rect class="velvet" x="218" y="396" width="160" height="30" rx="15"/>
  <path class="gilt" d="M218 410L209 446H223Z"/>
  <path class="wood" d="M50 496H186L194 530H180L168 510H68L56 530H42Z"/>
  <rect class="field" x="40" y="476" width="156" height="24" rx="11"/>
}
