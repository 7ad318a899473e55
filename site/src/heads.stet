// Each head is drawn facing right, with the end of the neck at the origin.
import ./creature { Species }

pub type Mood = asleep | drowsy | wincing | awake

pub view Head(species: Species, mood: Mood) {
  match species {
    :hatchling => <HatchlingHead mood={mood}/>
    :serpent => <SerpentHead mood={mood}/>
    :fox => <FoxHead mood={mood}/>
    :hydra => <HydraHead mood={mood}/>
    :firebird => <FirebirdHead mood={mood}/>
    :dragon => <DragonHead mood={mood}/>
  }
}

view DragonHead(mood: Mood) {
  <g transform="scale(1.08)">
    <path class="horn inked" d="M14-34C10-58-6-74-28-80C-16-66-10-50-10-30Z"/>
    <path class="horn inked" d="M-2-34C-14-56-38-66-62-64C-44-56-32-42-25-20Z"/>
    <path class="trim inked" d="M-18-10L-60-24Q-48-10-58 1Q-43 4-47 21L-18 14Z"/>
    <Muzzle mood={mood}/>
    <Nightcap/>
  </g>
}

view SerpentHead(mood: Mood) {
  <path
    class="trim inked"
    d="M26-30L14-72Q4-58-14-76Q-18-56-44-62Q-38-42-64-36Q-48-22-66-4Q-44-2-48 24L-10 14Z"
  />
  <path class="markings" d="M0-20L-14-72M-6-16L-42-60M-10-10L-60-35M-10-4L-62-4"/>
  <Muzzle mood={mood}/>
  <Nightcap/>
}

view HydraHead(mood: Mood) {
  <g transform="scale(0.86)">
    <path class="horn inked" d="M56-20C56-36 62-46 72-52C68-40 72-32 76-22Z"/>
    <path class="trim inked" d="M14-34L-10-66L-14-44L-44-54L-36-30L-60-22L-40-8L-52 12L-20 14Z"/>
    <Muzzle mood={mood}/>
    <Nightcap/>
  </g>
}

view FoxHead(mood: Mood) {
  <path class="shade inked" d="M4-34Q8-66 26-86Q42-58 34-24Z"/>
  <g class="jaw"><path class="belly inked" d="M0 8L66 6C62 20 40 26 24 28C14 30 4 30-4 24Z"/></g>
  <path
    class="hide inked"
    d="M-34-10C-36-22-34-28-32-32Q-40-62-28-90Q-2-70 6-42C24-42 36-30 44-20Q58-12 78-10C80 4 62 12 44 13Q30 14 20 12C12 30-10 34-24 28L-48 26L-38 14L-54 6Z"
  />
  <path
    class="belly"
    d="M-34 12Q-6-6 22 2Q50 6 74-2Q62 11 44 11Q30 12 19 9C10 28-10 32-24 26L-43 24Z"
  />
  <path class="dark" d="M-23-42Q-28-58-24-74Q-10-62-6-44Z"/>
  <ellipse class="dark" cx="76" cy="-8" rx="7" ry="6"/>
  <ellipse class="blush" cx="2" cy="8" rx="9" ry="5"/>
  <g transform="translate(18 -17) scale(0.9)"><Eye mood={mood}/></g>
  <g transform="translate(-4 -4)"><Nightcap/></g>
}

view FirebirdHead(mood: Mood) {
  <path
    class="membrane inked"
    d="M8-28C10-54-4-74-26-84C-22-68-24-60-18-48C-32-60-48-64-66-60C-54-50-48-42-38-34C-50-36-60-30-68-20C-50-20-40-12-26-4Z"
  />
  <Flame x={52.0} y={10.0} size={0.8}/>
  <g class="jaw"><path class="horn inked" d="M14 0L56 4Q42 20 14 16Z"/></g>
  <path class="hide inked" d="M-22 20C-40-4-28-36 2-36C24-36 34-22 34-8C34 6 26 16 19 24"/>
  <path class="horn inked" d="M30-20C52-24 70-8 66 16Q52 4 24 4Q32-6 30-20Z"/>
  <ellipse class="blush" cx="-2" cy="8" rx="8" ry="5"/>
  <g transform="translate(9 -11) scale(0.9)"><Eye mood={mood}/></g>
  <g transform="translate(-2 0) scale(0.92)"><Nightcap/></g>
}

view HatchlingHead(mood: Mood) {
  <path class="horn inked" d="M8-48C6-62-2-70-12-72C-10-62-10-54-14-44Z"/>
  <path class="trim inked" d="M-26-22L-58-30Q-50-17-57-6Q-45-3-47 11L-26 8Z"/>
  <Flame x={62.0} y={16.0} size={0.5}/>
  <g class="jaw"><path class="belly inked" d="M-4 10L62 10C62 26 46 32 30 32C16 34 2 34-8 26Z"/></g>
  <path class="tooth" d="M44 14l4 9l5-10Z"/>
  <path
    class="hide inked"
    d="M-38-6C-40-38-14-54 12-52C34-50 42-34 50-26C66-26 74-14 72 0C70 14 56 16 44 16C34 16 26 18 18 15C6 36-36 32-38-6Z"
  />
  <ellipse class="dark" cx="60" cy="-10" rx="3.5" ry="2.6"/>
  <ellipse class="blush" cx="2" cy="7" rx="11" ry="7"/>
  <g transform="translate(16 -18) scale(1.25)"><Eye mood={mood}/></g>
  <g class="cap">
    <path
      class="horn inked"
      d="M-44-24C-52-62-24-84 4-78C20-74 32-62 34-48L20-54L12-41L-2-49L-12-34L-25-40L-31-24L-38-31Z"
    />
    <path class="trim" d="M-22-62a6 4 -30 1 0 0.1 0ZM4-68a4 3 0 1 0 0.1 0Z"/>
  </g>
}

view Muzzle(mood: Mood) {
  <Flame x={74.0} y={18.0} size={1.0}/>
  <g class="jaw">
    <path class="belly inked" d="M-4 6L76 6C79 19 66 25 50 26C34 28 10 35-6 26Z"/>
  </g>
  <path class="tooth" d="M50 9l5 11l5-11ZM66 9l4 8l4-9Z"/>
  <path
    class="hide inked"
    d="M-30 5C-34-25-10-42 14-38C30-35 36-26 48-23C58-21 62-28 72-26C86-23 90-6 84 4C80 10 70 11 58 11C44 11 32 15 20 11C10 30-26 32-30 5Z"
  />
  <ellipse class="dark" cx="72" cy="-13" rx="4.5" ry="3" transform="rotate(25 72 -13)"/>
  <ellipse class="blush" cx="4" cy="7" rx="10" ry="6"/>
  <g transform="translate(20 -15)"><Eye mood={mood}/></g>
}

view Eye(mood: Mood) {
  match mood {
    :asleep => <path class="line" d="M-11 0Q0 11 11 0"/>
    :wincing => <path class="line" d="M-9-8L8 0L-9 8"/>
    :drowsy => {
      <path class="tooth" d="M-10-1A10 10 0 0 0 10-1Z"/>
      <path class="dark" d="M-3-1A5.5 5.5 0 0 0 8-1Z"/>
      <path class="line" d="M-12-1H12"/>
    }
    :awake => {
      <ellipse class="tooth" rx="10" ry="11"/>
      <ellipse class="dark" cx="2.5" rx="5.5" ry="7.5"/>
      <circle fill="white" cx="4.5" cy="-3.5" r="2.4"/>
    }
  }
}

view Nightcap() {
  <g class="cap">
    <path
      class="cloth inked"
      d="M24-42C14-78-28-92-56-70C-70-58-74-40-72-24C-62-38-52-46-42-46C-40-36-36-28-30-20Z"
    />
    <path class="stripes" d="M6-62Q-16-56-36-38M-16-75Q-34-66-42-52M-46-70Q-52-62-52-50"/>
    <path
      class="horn inked"
      d="M26-46C32-42 30-34 24-33C6-36-12-28-26-14C-34-12-38-20-34-26C-18-42 6-50 26-46Z"
    />
    <circle class="horn inked" cx="-72" cy="-18" r="9"/>
  </g>
}

// It's hidden until the creature wakes.
view Flame(x: F64, y: F64, size: F64) {
  <g transform="translate({x} {y}) rotate(8) scale({size})">
    <g class="flame">
      <path
        fill="#ff7a33"
        d="M-14 0C30-8 50-40 104-38L88-24C112-30 134-20 156-4C136-6 128 0 118 6L140 24C90 44 40 18-14 0Z"
      />
      <path fill="#ffe27a" d="M-14 0C24-4 44-20 78-18L68-8C86-8 98-2 108 6C70 22 30 8-14 0Z"/>
    </g>
  </g>
}
