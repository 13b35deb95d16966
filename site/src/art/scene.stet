// A picture of any story. Every part of the sentence shows in it, down to the head count.
import ../story { Count, Deed, Party, Story }
import ./creatures { Figure, build_of }
import ./places { Backdrop }

const ground = 184

// It always stands beside its sentence, so a screen reader can skip it.
pub view Scene(story: Story) {
  <svg class="scene ink deed-{story.deed.name}" viewBox="0 0 320 200" aria-hidden="true">
    <Backdrop place={story.place}/>
    if story.deed == :carried { <Carrying story={story}/> } else { <FaceToFace story={story}/> }
    <Props deed={story.deed}/>
  </svg>
}

view FaceToFace(story: Story) {
  deed = story.deed
  apart = if deed == :hugged { 56 } else if deed == :kissed { 70 } else { 82 }

  // Whoever is missed is already walking away.
  facing = if deed == :missed { 1 } else { -1 }

  <g class="doers" transform="translate({160 - apart} {ground})">
    <Crowd party={story.doers} is_masked={deed == :mugged}/>
  </g>
  <g class="others" transform="translate({160 + apart} {ground}) scale({facing} 1)">
    <Crowd party={story.others} is_hatching={deed == :hatched}/>
  </g>
}

// The doers stand in a line under a plank, and the others ride on it.
view Carrying(story: Story) {
  count = story.doers.count
  build = build_of(story.doers.creature)
  spacing = min(68.0, 280.0 / F64(count))
  size = min(0.85, spacing / 74.0) * build.size
  hat_height = if story.doers.has_hats { 26 } else { 0 }
  plank = F64(ground) - size * F64(hat_height - build.crown.1)
  half_width = max(76.0, spacing * F64(count) / 2.0 + 6.0)

  <rect
    x={160.0 - half_width}
    y={plank - 2.0}
    width={2.0 * half_width}
    height="7"
    rx="3"
    fill="#c9975b"
    stroke-width="2"
  />
  <g class="doers">
    for i in 0..count {
      <g transform="translate({160.0 + spacing * from_middle(i, count)} {ground + 6}) scale({size})">
        <Figure party={story.doers}/>
      </g>
    }
  </g>
  <g class="others" transform="translate(160 {plank - 2.0}) scale({min(1.0, plank / 140.0)})">
    <Crowd party={story.others}/>
  </g>
}

fn from_middle(index: Int, count: Int) -> F64 { F64(index) - F64(count - 1) / 2.0 }

table row_length(count: Count) -> Int {
  1     => 1
  2..=4 => 2
  5..=9 => 3
  else  => 4
}

// A party stands in rows, as for a school photograph. The back rows are drawn first.
view Crowd(party: Party, is_masked: Bool = false, is_hatching: Bool = false) {
  per_row = row_length(party.count)
  room = 1.15 / (0.4 + 0.6 * F64(per_row))

  for i in reverse 0..party.count {
    row = i / per_row
    in_row = min(per_row, party.count - row * per_row)
    stagger = if in_row == per_row and row % 2 == 1 { -18.0 } else { 0.0 }
    x = room * (66.0 * from_middle(i % per_row, in_row) + stagger)
    <g transform="translate({x} {-52.0 * room * F64(row)}) scale({room * build_of(party.creature).size})">
      <ellipse rx="36" ry="6" fill="#0002" stroke="none"/>
      <Figure party={party} is_masked={is_masked}/>
      if is_hatching {
        <path d="M-42-32l14 11l14-13l14 13l14-13l14 13l14-11Q42 8 0 8T-42-32Z" fill="#fff8e4"/>
      }
    </g>
  }
}

view Props(deed: Deed) {
  match deed {
    :pickled => {
      <path d="M186 50q-16 6-16 22v106q0 14 14 14h116q14 0 14-14V72q0-16-16-22Z" fill="#9ed14f55"/>
      <rect x="182" y="36" width="120" height="14" rx="4" fill="#e2b23a"/>
      <path d="M181 78v40" stroke="white" stroke-width="5"/>
      <Noise word="GLUG!" x={110}/>
    }
    :mugged => {
      <path d="M153 150l-6-12h26l-6 12q26 36-7 36t-7-36ZM152 150h16" fill="#dcbc82"/>
      <text class="swag" x="160" y="178">"£"</text>
      <Noise word="HANDS UP!"/>
    }
    :missed => {
      <path d="M146 146h26M152 158h22M142 170h28" stroke-dasharray="14 6"/>
      <path
        d="M140 84q-10 16 0 16t0-16ZM154 102q-8 13 0 13t0-13Z"
        fill="#8fd3f4"
        stroke-width="1.5"
      />
      <Noise word="COME BACK!"/>
    }
    :watched => {
      <path d="M160 146l-13 40M160 146l13 40"/>
      <path d="M141 142l36-10l3 17l-38 1Z" fill="#e2b23a"/>
      <Noise word="HMM…"/>
    }
    :tickled => {
      <path d="M146 146Q146 110 196 112Q190 148 146 146Z" fill="#f58fb4"/>
      <path d="M132 156l48-34"/>
      <Noise word="TEE-HEE!"/>
    }
    :hatched => <Noise word="CRACK!"/>
    :hugged => {
      <Heart x={160} y={74}/>
      <Noise word="SQUEEZE!"/>
    }
    :kissed => {
      <path d="M140 104q12-18 20-8q8-10 20 8q-20 22-40 0Zh40" fill="#ee4462" stroke-width="2"/>
      <Heart x={178} y={76}/>
      <Noise word="MWAH!"/>
    }
    :married => {
      <path
        d="M140 188v-16h40v16ZM146 172v-14h28v14ZM152 158v-13h16v13Z"
        fill="#fff0f3"
        stroke-width="2"
      />
      <Heart x={160} y={142}/>
      <path d="M142 68a11 11 0 1 0 0-.1M156 68a11 11 0 1 0 0-.1" stroke="#f0b514" stroke-width="5"/>
      <Noise word="DING DONG!"/>
    }
    :carried => <Noise word="HEAVE!" x={56}/>
  }
}

view Heart(x: Int, y: Int) {
  <path d="M{x} {y}c-22-14-9-29 0-18c9-11 22 4 0 18Z" fill="#ee4462" stroke-width="2"/>
}

view Noise(word: Str, x: Int = 160) {
  <text class="noise" transform="translate({x} 38) rotate(-5)">{word}</text>
}
