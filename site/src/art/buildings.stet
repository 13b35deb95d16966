// What stands on the map. Each is drawn above and to the right of a corner, which is the origin.
import ../villagers { Villager }
import ./portraits { color_of }

pub view House(villager: Villager) {
  <Building
    name={villager.title}
    sign={villager.sign}
    color={color_of(villager)}
    roof={Int(villager)}
  />
}

pub view GazetteOffice() {
  <Building name="The Gazette" sign="last door" color="#b92b21" roof={2}/>
}

table roof_shape(style: Int) -> Str {
  0    => "M16-70l13-31h98l13 31Z"
  1    => "M16-70q0-33 26-33h72q26 0 26 33Z"
  else => "M18-70v-25h26l34-17l34 17h26v25Z"
}

view Building(name: Str, sign: Str, color: Literal, roof: Int) {
  <ellipse cx="82" cy="-20" rx="62" ry="6" fill="#0002" stroke="none"/>
  <path d="M112-92v-19h12v19" fill="#c9866a"/>
  <rect x="22" y="-72" width="112" height="51" fill="#f3dfb8"/>
  <rect x="22" y="-72" width="112" height="25" fill="#fffdf6"/>
  <path d={roof_shape(roof % 3)} fill={color}/>
  <path d="M32-21v-13a8 8 0 0 1 16 0v13Z" fill={color}/>
  <path
    d="M66-41h20v13h-20ZM76-41v13M102-41h20v13h-20ZM112-41v13"
    class="window"
    stroke-width="1.5"
  />
  <text class="house-name" x="78" y="-79">{name}</text>
  <text class="house-sign" x="78" y="-53">{sign}</text>
}

// These two sit on their corner, as a villager's bust does.
pub view Well() {
  <circle r="50" fill="#d9edf2" stroke="#b92b21" stroke-width="6"/>
  <path d="M-21 12v-30M21 12v-30M0-16v14"/>
  <path d="M-32-14L0-38l32 24Z" fill="#b92b21"/>
  <path d="M-6-3h12l-2 10h-8Z" fill="#c9975b"/>
  <path d="M-27 12h54v22h-54ZM-27 23h54M-9 12v11M10 12v11M0 23v11" fill="#c4bdb0"/>
}

pub view Newspaper() {
  <circle r="50" fill="#ffe28a" stroke="#b92b21" stroke-width="6"/>
  <g transform="rotate(-8)">
    <rect x="-27" y="-30" width="54" height="60" fill="white"/>
    <path d="M-17-18h34" stroke-width="7"/>
    <path d="M6-4h12M6 4h12M6 12h12M-18 21h36"/>
    <rect x="-18" y="-5" width="17" height="17" fill="#b92b21"/>
  </g>
}

// What grows or grazes where nobody lives.
pub view Scenery(kind: Int) {
  <g transform="translate(82 -66)" stroke="#56733d" stroke-width="2">
    match kind % 7 {
      0 | 4 => {
        <g transform="translate(-18 6)"><Tree/></g>
        <g transform="translate(22 24) scale(.8)"><Tree/></g>
      }
      1 => {
        <path d="M-44 4q-2-26 36-24q22-10 42 6q20 22-14 34q-56 14-64-16Z" fill="#a5d5de"/>
        <path d="M-24 2q5 4 10 0t10 0M8 10q5 4 10 0" stroke="white"/>
        <path d="M38 12v-22M44 14l3-19"/>
      }
      2 => {
        <path d="M-42-26l80-4l6 56l-84 4Z" fill="#e6d284" stroke="#ad9a4c"/>
        <path
          d="M-32-14l62-3M-31-3l62-3M-30 8l62-3M-30 19l63-3"
          stroke="#ad9a4c"
          stroke-dasharray="1 7"
          stroke-width="4"
        />
      }
      3 => {
        <g transform="translate(-20 -10)"><Sheep/></g>
        <g transform="translate(22 18) scale(-1 1)"><Sheep/></g>
      }
      5 => {
        <path d="M-26 14v-12M0-8v-12M24 22v-12M-4 30l-3-7M-2 30l3-7M30-14l-3-7M32-14l3-7"/>
        <path d="M-26 0h0M0-22h0M24 8h0" stroke="white" stroke-width="12"/>
        <path d="M-26 0h0M0-22h0M24 8h0" stroke="#eab735" stroke-width="5"/>
      }
      else => <g transform="translate(0 24) scale(1.2)"><Tree/></g>
    }
  </g>
}

view Tree() {
  <path d="M-3 8v-18h6v18Z" fill="#a17a50"/>
  <path d="M-13-8a12 12 0 0 1-4-23a17 17 0 0 1 34 0a12 12 0 0 1-4 23Z" fill="#8bb862"/>
  <path d="M-8-20h0M4-33h0M11-18h0" stroke="#dd7356" stroke-width="5"/>
}

view Sheep() {
  <path d="M-7 8v7M7 8v7"/>
  <path d="M-11 8a7 7 0 0 1-2-14a8 7 0 0 1 13-4a8 7 0 0 1 13 4a7 7 0 0 1-2 14Z" fill="white"/>
  <ellipse cx="18" cy="1" rx="5" ry="6" fill="#55504a" stroke="none"/>
}
