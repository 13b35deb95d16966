// The people and animals that stories are about. Each faces right, stands on the origin, and is
// about 100 across.
import ../story { Creature, Party, Rank, Species }

// How large to draw a creature, and where its head is: a hat sits at `crown`, with the eye below.
pub data Build { size: F64, crown: (Int, Int), eye: (Int, Int) }

table animal_build(species: Species) -> Build {
  :snail => Build { size: 0.66, crown: (31, -46), eye: (35, -36) }
  :frog  => Build { size: 0.7, crown: (17, -58), eye: (22, -49) }
  :hare  => Build { size: 0.8, crown: (22, -61), eye: (26, -50) }
  :goose => Build { size: 0.86, crown: (22, -83), eye: (25, -75) }
  :fox   => Build { size: 0.9, crown: (24, -61), eye: (30, -50) }
  :hog   => Build { size: 0.94, crown: (24, -57), eye: (31, -43) }
  :bear  => Build { size: 1.04, crown: (10, -89), eye: (17, -75) }
  :moose => Build { size: 1.08, crown: (26, -73), eye: (30, -64) }
  :ox    => Build { size: 1.12, crown: (31, -62), eye: (35, -49) }
  :whale => Build { size: 1.2, crown: (22, -63), eye: (29, -38) }
}

pub fn build_of(creature: Creature) -> Build {
  :animal(animal) = creature else return Build { size: 1.0, crown: (1, -86), eye: (8, -71) }
  plain = animal_build(animal.species)
  if animal.megas > 0 { Build { ..plain, size: 1.6 } } else { plain }
}

pub view Figure(party: Party, is_masked: Bool = false) {
  build = build_of(party.creature)

  <g class="figure" transform={if party.is_tipsy { "rotate(-11)" }}>
    match party.creature {
      :animal(animal) => <g class="is-{animal.species.name}"><Beast species={animal.species}/></g>
      :person(rank) => <g class="is-{rank.name}"><Person rank={rank}/></g>
    }
    <g transform="translate({build.eye.0} {build.eye.1})">
      <Eye is_tipsy={party.is_tipsy} is_masked={is_masked}/>
    </g>
    if party.has_hats {
      <g class="top-hat" transform="translate({build.crown.0} {build.crown.1}) rotate(-7)">
        <path d="M-16 0h32M-9 0l-2-25h22L9 0Z" fill="#33303a" stroke-width="4"/>
        <path d="M-8-6h16" stroke="#e5432f" stroke-width="4"/>
      </g>
    }
  </g>
}

view Eye(is_tipsy: Bool, is_masked: Bool) {
  if is_masked {
    <path d="M-11 0h19" stroke-width="12"/>
    <circle r="4.5" fill="white" stroke="none"/>
  }
  if is_tipsy {
    <g class="tipsy">
      <circle cx="-3" cy="8" r="5" fill="#f0506a" stroke="none"/>
      <path d="M-4-1q4 5 8 0"/>
      <circle cx="20" cy="-14" r="3" fill="#fff4b8" stroke-width="1.2"/>
      <circle cx="27" cy="-26" r="5" fill="#fff4b8" stroke-width="1.2"/>
    </g>
  } else {
    <path d="M0 0h0" stroke-width="5"/>
  }
}

view Beast(species: Species) {
  match species {
    :snail => {
      <path d="M28-44l-5-15M36-44l6-14"/>
      <path d="M-44 0q10-12 30-13h33v-20a13 13 0 0 1 26 0Q47 0 22 0Z" fill="#e3d49a"/>
      <circle cx="-7" cy="-34" r="27" fill="#d98a4b"/>
      <path d="M-7-34a5 5 0 0 1 10 0a11 11 0 0 1-22 0a17 17 0 0 1 30-10M36-27q4 3 8 0"/>
    }
    :frog => {
      <path d="M-32-6Q-32-42 8-46Q46-48 44-30Q42-18 26-12L34 0H14L10-6Z" fill="#6dba4f"/>
      <circle cx="20" cy="-49" r="10" fill="white"/>
      <path d="M-18-28Q6-28-4-7L6 0h-32Q-44-16-18-28Z" fill="#58a33d"/>
      <path d="M18-31q12 8 25 0"/>
    }
    :hare => {
      <circle cx="-32" cy="-14" r="9" fill="white"/>
      <path d="M14-58Q-14-84-4-91Q12-86 18-60Q8-94 20-95Q30-84 24-58Z" fill="#c9a273"/>
      <path d="M-22 0Q-38-40 4-42Q26-40 20-8l8 8Z" fill="#c9a273"/>
      <path d="M5-48Q8-66 28-61Q44-52 41-42Q30-31 14-35Q5-39 5-48Z" fill="#c9a273"/>
      <path d="M-14-24Q6-24 0-7l8 7M41-46h0M29-40q4 2 7-1"/>
    }
    :goose => {
      <path d="M-8-16V0h9M6-16V0h9" stroke="#d9731a" stroke-width="4"/>
      <path d="M32-80l17 7l-18 6Z" fill="#f59a2e"/>
      <path
        d="M-42-50Q-20-38 12-46Q16-56 11-70a12 12 0 1 1 21 2Q26-60 31-42Q34-13-2-13Q-38-13-42-50Z"
        fill="white"
      />
      <path d="M-20-33q14 17 30 0"/>
    }
    :fox => {
      <path d="M-22-26Q-58-26-50-66Q-28-60-22-36Z" fill="#e8792e"/>
      <path d="M-50-66q11 3 17 11l-17 7Z" fill="white"/>
      <path d="M-19-20V-2M-9-20V-2M9-20V-2M18-22V-2" stroke-width="6"/>
      <rect x="-27" y="-43" width="52" height="27" rx="13" fill="#e8792e"/>
      <path d="M10-46l1-28l12 13l10-13l4 21l15 9Q28-24 10-46Z" fill="#e8792e"/>
      <path d="M14-42q16-2 36-1Q30-26 14-42Z" fill="white" stroke-width="1.5"/>
    }
    :hog => {
      <path d="M-37-36q-14 0-10-9q6-4 4 4q-3 5-8 4"/>
      <path d="M-26-18V0h12v-14M10-14V0h12v-18" fill="#e996a0"/>
      <ellipse cx="2" cy="-35" rx="41" ry="26" fill="#f6b1b5"/>
      <rect x="37" y="-42" width="13" height="17" rx="5" fill="#e996a0"/>
      <path d="M10-53l3-16l13 13M44-36v4M26-27q5 4 9 1" fill="#e996a0"/>
    }
    :bear => {
      <path d="M-8-80a8 8 0 1 1 10-8M17-89a8 8 0 1 1 9 8" fill="#8f5c36"/>
      <path d="M-25 0Q-42-60 0-66Q38-62 27-8l6 8H7V-8H-4V0Z" fill="#9c6840"/>
      <ellipse cx="7" cy="-31" rx="14" ry="17" fill="#d7b085" stroke="none"/>
      <circle cx="9" cy="-71" r="20" fill="#9c6840"/>
      <ellipse cx="26" cy="-65" rx="11" ry="8" fill="#d7b085"/>
      <path d="M34-68h0" stroke-width="7"/>
      <path d="M-18-46q-2 20 12 17q6-4 0-14"/>
    }
    :moose => {
      <path d="M-32-30V-2M-22-30V-2M2-30V-2M12-30V-2" stroke="#4d3322" stroke-width="6"/>
      <path d="M-40-36Q-42-58-14-57Q4-68 22-56Q24-24 4-24h-32q-12 0-12-12Z" fill="#8a603f"/>
      <path
        d="M22-72Q-4-70-6-92l8 6l3-11l6 10l6-7ZM30-72Q54-72 56-93l-8 6l-3-10l-5 10l-6-7Z"
        fill="#eedcae"
      />
      <path d="M14-62Q16-77 32-73L48-66Q58-56 47-48L29-50l-5 10Q14-50 14-62Z" fill="#a2754e"/>
      <path d="M47-60h0"/>
    }
    :ox => {
      <path d="M-42-48q-10 8-8 28"/>
      <path d="M-42 0V-42Q-42-60-16-60Q10-78 26-54V0H13V-17H-29V0Z" fill="#8b8f9c"/>
      <path d="M20-56Q2-60 8-79Q12-65 24-64M42-56Q60-60 54-79Q50-65 38-64" fill="#fff3d1"/>
      <ellipse cx="31" cy="-45" rx="16" ry="19" fill="#a3a7b3"/>
      <ellipse cx="35" cy="-32" rx="14" ry="9" fill="#e9c3b8"/>
      <circle cx="36" cy="-25" r="5" stroke="#d99c0b"/>
      <path d="M31-34h0M41-34h0"/>
    }
    :whale => {
      <path d="M4-64q0-16-11-15M4-64q0-20 8-20" stroke="#79c4ea" stroke-width="4"/>
      <path
        d="M50-24Q52-64 14-64Q-12-64-22-36Q-32-28-35-44Q-22-50-24-63Q-36-62-40-54Q-46-62-56-60Q-56-48-45-43Q-46 0 8 0Q48 0 50-24Z"
        fill="#5a8fc7"
      />
      <path d="M50-24Q30-15 14-25Q0-8-20-5Q-8 0 8 0Q48 0 50-24Z" fill="#dcecf5"/>
      <path d="M2-24Q-2-6-14-12q0-8 4-14" fill="#4a7bb0"/>
    }
  }
}

table coat_color(rank: Rank) -> Literal {
  :farmer => "#5b86b5"
  :vicar  => "#3d3a47"
  :mayor  => "#bd3a30"
  :king   => "#7847a3"
}

view Person(rank: Rank) {
  <path d="M-8-12V-2h3M8-12V-2h5" stroke-width="7"/>
  <path d="M-21-11Q-22-56 0-56T21-11Z" fill={coat_color(rank)}/>
  <circle cx="23" cy="-33" r="5" fill="#f3c7a0"/>
  <path d="M17-73a17 17 0 1 0-1 11q11-3 1-11Z" fill="#f3c7a0"/>
  <path d="M3-61q4 3 8 0" stroke-width="2"/>
  match rank {
    :farmer => {
      <path d="M-8-51v14h17v-14M0-11v-12" stroke="#f1e3b5"/>
      <path d="M-27-78l13-5q14-20 29 0l14 5Z" fill="#efd071"/>
    }
    :vicar => {
      <path d="M-9-50h19M1-40v16M-4-35h10" stroke="white" stroke-width="3.5"/>
      <path d="M-9-82q-14 6-7 20q10-4 7-20Z" fill="#ddd"/>
    }
    :mayor => {
      <path d="M-12-49Q2-20 13-49" stroke="#f5c542" stroke-width="4"/>
      <circle cx="2" cy="-31" r="6" fill="#f5c542" stroke-width="1.5"/>
      <path d="M-19-79l-7-14l13 3Q1-104 15-90l13-3l-7 14Z" fill="#33303a" stroke="#b98a16"/>
    }
    :king => {
      <path d="M-21-11v-7h18v-28l-13 1l4-8h24l4 8l-11-1v28h16v7Z" fill="white" stroke-width="1.5"/>
      <path d="M-14-80l-5-20l11 9l9-13l9 13l11-9l-5 20Z" fill="#f5c542"/>
    }
  }
}
