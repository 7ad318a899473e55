// The parts that have no joints of their own: legs, and the ends of tails.
import ./anatomy { Figure, PosedLimb }
import ./creature { Species }
import ./point { Point }

// What lies behind the body.
pub view FarSide(species: Species, figure: Figure) {
  match species {
    :hatchling => {
      <g transform="translate(-26 -40)"><Winglet/></g>
      <g class="far" transform="translate(44 -2)"><Leg/></g>
    }
    :serpent => <g class="far" transform="translate(34 66) rotate(-50)"><Flipper/></g>
    :fox => <g class="far" transform="translate(18 -2)"><Foreleg chest={figure.joints[1]}/></g>
    :firebird => <g class="far" transform="translate(30 -2)"><Talon/></g>
    :hydra | :dragon => <g class="far" transform="translate(44 -2)"><Leg/></g>
  }
}

pub view NearSide(species: Species, figure: Figure) {
  match species {
    :serpent => <g transform="translate(-4 74)"><Flipper/></g>
    :fox => {
      <Foreleg chest={figure.joints[1]}/>
      <Haunch/>
    }
    :firebird => <g transform="translate(-8 0)"><Talon/></g>
    :hatchling | :hydra | :dragon => <g transform="translate(-14 4)"><Leg/></g>
  }
}

view Leg() {
  <path class="horn inked" d="M30 84q14 0 17 12h-17ZM16 85q14 0 17 12h-17Z"/>
  <path
    class="hide inked"
    d="M-26 0C-40 22-30 44-14 56C-18 66-22 80-20 90Q-19 97-10 97H22C30 88 22 78 6 78C6 70 10 62 18 54C38 36 36 8 20-4"
  />
}

// The paw stays on the ground, and the leg reaches it from wherever the chest has gone.
view Foreleg(chest: Point) {
  live back = chest + Point(-24.0, 14.0)
  live front = chest + Point(16.0, 14.0)

  <path class="hide inked" d="M{@back.svg()}Q32 44 34 70H56Q58 36 {@front.svg()}"/>
  <path class="dark inked" d="M34 66L45 71L56 65V79C66 80 72 90 64 97H44Q34 97 34 86Z"/>
}

view Haunch() {
  <path class="dark inked" d="M-40 80H4C18 80 24 90 18 97H-40Z"/>
  <path class="hide inked" d="M-34 22C-4 14 14 44 2 68C-4 82-14 96-40 97C-62 97-74 80-72 62"/>
}

view Talon() {
  <path class="horn inked" d="M-6 36L-10 62L-4 86L-20 92V97H36Q32 87 6 85L0 62L6 36Z"/>
  <path class="hide inked" d="M-24 0C-24 22-16 36-10 48L-2 42L6 50C16 36 24 20 22 0"/>
}

view Flipper() {
  <path class="trim inked" d="M12-4C20 20 6 48-22 60Q-22 48-34 46Q-28 36-40 28Q-22 18-14-2"/>
  <path class="markings" d="M2 6Q-6 32-32 45M-5 4Q-16 22-36 28"/>
}

view Winglet() {
  <path
    class="membrane inked"
    d="M10 0Q-8-62-44-78Q-74-74-92-54Q-74-52-72-34Q-54-38-48-18Q-28-22-10 16Z"
  />
  <path class="fingers" d="M-44-76L-70-38M-44-76L-47-22"/>
}

pub view TailTip(species: Species, tail: PosedLimb) {
  live heading = (tail.tip() - tail.knots[tail.knots.size - 2].at).degrees()

  <g transform="translate({tail.tip().svg()}) rotate({@heading.to_fixed(1)})">
    match species {
      :serpent => {
        <path
          class="trim inked"
          d="M-16 0C0-14 18-34 44-34Q34-20 46-12Q36 0 46 12Q34 20 44 34C18 34 0 14-16 0Z"
        />
        <path class="markings" d="M-4-2L42-12M-4 2L42 12"/>
      }
      :firebird => {
        for fan in [-32, 32, 0] {
          <g transform="translate(-22 0) rotate({fan})">
            <path
              class="membrane inked"
              d="M0 0C24-4 36-20 56-18Q70-14 82 0Q70 14 56 18C36 20 24 4 0 0Z"
            />
            <path class="belly" d="M38 0Q54-16 70 0Q54 16 38 0Z"/>
          </g>
        }
      }
      :hydra => <path
        class="trim inked"
        d="M-10 0L-6-24L8-11L24-22L22-6L42 0L22 6L24 22L8 11L-6 24Z"
      />
      else => <path class="trim inked" d="M-6 0L-14-18Q12-18 34 0Q12 18-14 18Z"/>
    }
  </g>
}
