// The sky and the mountains, and the crag on which a creature stands.

const stars = [
  (90, 70), (210, 190), (330, 60), (420, 260), (540, 120), (660, 40), (750, 210), (880, 90),
  (990, 240), (1080, 50), (1190, 160), (1310, 70), (1400, 250), (1520, 120), (150, 330),
  (1240, 340),
]

// `dawn` goes from 0 in the dark to 1 when the sun is up.
pub view Sky(dawn: F64) {
  <div class="sky" style.--dawn={dawn} aria-hidden="true">
    <svg viewBox="0 0 1600 900" preserveAspectRatio="xMidYMax slice">
      <g class="stars">
        for i, (x, y) in stars key i { <circle cx={x} cy={y} r={1.4 + F64(i % 3) * 0.6}/> }
      </g>
      <g class="sun">
        <circle cx="900" cy="720" r="260" opacity="0.1"/>
        <circle cx="900" cy="720" r="170" opacity="0.18"/>
        <circle cx="900" cy="720" r="96"/>
      </g>
      <path
        class="far-hills"
        d="M0 640L110 560L190 610L320 500L450 620L540 580L680 690L790 650L900 700L1030 630L1110 660L1270 520L1370 600L1470 550L1600 640V900H0Z"
      />
      <path
        class="near-hills"
        d="M0 700L90 660L230 740L380 660L520 760L700 730L860 780L1040 720L1160 760L1350 660L1480 730L1600 690V900H0Z"
      />
      <Clouds y={790.0}/>
      <g transform="translate(1600 0) scale(-1 1)"><Clouds y={845.0}/></g>
    </svg>
  </div>
}

view Clouds(y: F64) {
  <path
    class="clouds"
    d="M-120 {y}q50-50 120-20q60-60 150-10q70-30 120 15q80-55 170-5q60-25 110 10q90-60 190-10q60-30 120 5q80-60 170-15q70-25 120 20q80-55 170-15q70-45 140 5q70-30 140 20q60-30 120 0V900H-120Z"
  />
}

// It's drawn in the creature's own units, and runs far below the frame, off the edge of the scene.
pub view Crag() {
  <g class="crag">
    <path
      class="rock"
      d="M-92 100L112 96L128 130L104 190L122 260L98 340L140 470L128 640L210 1400H-190L-112 620L-120 440L-78 330L-96 250L-70 180L-104 132Z"
    />
    <path
      class="lit"
      d="M112 96L128 130L104 190L122 260L98 340L140 470L128 640L210 1400H90L60 600L74 440L44 330L66 250L48 180L70 130Z"
    />
    <path
      class="moss"
      d="M-104 108Q-104 90-80 90H100Q126 90 126 108Q122 124 106 118Q94 138 74 120Q52 130 34 119Q14 140-8 120Q-32 130-50 119Q-70 136-84 119Q-102 124-104 108Z"
    />
  </g>
}
