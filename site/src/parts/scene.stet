// A row of houses at night, beside a truck that's keeping some of them up.
pub view Scene() {
  <svg class="scene" viewBox="0 0 460 190" aria-hidden="true">
    <path class="moon" d="M402 18a20 20 0 1 0 20 29a17 17 0 0 1-20-29"/>
    for i, (x, y) in [(40, 30), (120, 14), (205, 36), (290, 20), (340, 52), (446, 72)] key i {
      <circle class="moon" cx="{x}" cy="{y}" r="1.2"/>
    }
    <House x={10} top={88} lit={[1]}/>
    <House x={80} top={68} lit={[0, 3]}/>
    <House x={150} top={80} lit={[0, 1, 2]}/>
    <path
      class="sound"
      d="M288 128a30 30 0 0 0 0 34M272 116a52 52 0 0 0 0 58M255 104a76 76 0 0 0-4 74"
    />
    <path class="truck" d="M302 116h98v58h-98zM404 134h24l16 20v20h-40z"/>
    <path class="dark" d="M411 140h14l11 14h-25z"/>
    <rect class="lit" x="299" y="162" width="5" height="8"/>
    for x in [324, 350, 422] { <circle class="wheel" cx="{x}" cy="178" r="10"/> }
  </svg>
}

view House(x: Int, top: Int, lit: List<Int>) {
  <path class="house" d="M{x} 190V{top}l33-24l33 24V190z"/>
  for window in 0..4 {
    <rect
      class={if lit.has(window) { "lit" } else { "dark" }}
      x="{x + 12 + window % 2 * 28}"
      y="{top + 10 + window / 2 * 32}"
      width="14"
      height="19"
      rx="1.5"
    />
  }
  <rect class="dark" x="{x + 25}" y="166" width="16" height="24"/>
}
