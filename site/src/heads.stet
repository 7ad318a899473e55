// Each head is drawn facing right, with the end of the neck at the origin.

pub view DragonHead() {
  <path class="horn inked" d="M14-34C10-58-6-74-28-80C-16-66-10-50-10-30Z"/>
  <path class="horn inked" d="M-2-34C-14-56-38-66-62-64C-44-56-32-42-25-20Z"/>
  <path class="trim inked" d="M-18-10L-60-24Q-48-10-58 1Q-43 4-47 21L-18 14Z"/>
  <Muzzle/>
}

view Muzzle() {
  <g class="jaw">
    <path class="belly inked" d="M-4 6L76 6C79 19 66 25 50 26C34 28 10 35-6 26Z"/>
  </g>
  <path class="tooth" d="M50 9l5 11l5-11ZM66 9l4 8l4-9Z"/>
  <path
    class="hide inked"
    d="M-30 5C-34-25-10-42 14-38C30-35 36-26 48-23C58-21 62-28 72-26C86-23 90-6 84 4C80 10 70 11 58 11C44 11 32 15 20 11C10 30-26 32-30 5Z"
  />
  <ellipse class="dark" cx="72" cy="-13" rx="4.5" ry="3" transform="rotate(25 72 -13)"/>
  <ellipse class="blush" cx="6" cy="6" rx="10" ry="6"/>
  <Eye x={20.0} y={-15.0}/>
}

view Eye(x: F64, y: F64) {
  <g transform="translate({x} {y})">
    <path class="line" d="M-11-1Q0 9 11-1M-8 3l-4 5M0 5v6"/>
  </g>
}
