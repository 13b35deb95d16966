// The backdrops of a scene, each 320 by 200.
import ../story { Place }

pub view Backdrop(place: Place) {
  <g class="at-{place.name}" stroke="none">
    match place {
      :pond => <Pond/>
      :barn => <Barn/>
      :market => <Market/>
      :sea => <Sea/>
      :moon => <Moon/>
    }
  </g>
}

view Sky(color: Literal) {
  <rect width="320" height="200" fill={color}/>
  <path
    d="M28 42a9 9 0 0 1 6-16a14 14 0 0 1 26-2a10 10 0 0 1 8 18ZM246 34a8 8 0 0 1 6-14a12 12 0 0 1 22 0a8 8 0 0 1 6 14Z"
    fill="white"
  />
}

view Pond() {
  <Sky color="#d3ecf0"/>
  <path d="M0 96q70-34 150-4q90-36 170-6v114H0Z" fill="#c4dc9a"/>
  <ellipse cx="160" cy="126" rx="118" ry="22" fill="#94cbdb"/>
  <path d="M130 120q6 4 12 0t12 0M176 134q6 4 12 0" stroke="white"/>
  <path d="M32 128V98M40 130l3-26M288 128V98" stroke="#6d9148"/>
  <path d="M32 102v-10M43 106l1-9M288 102v-10" stroke="#96683f" stroke-width="5"/>
}

view Barn() {
  <Sky color="#fdebc2"/>
  <path d="M0 116h320v84H0Z" fill="#dcd794"/>
  <path
    d="M0 100h320M0 110h320M20 94v24M55 94v24M265 94v24M300 94v24"
    stroke="#c7a878"
    stroke-width="4"
  />
  <path d="M98 122V62l20-30l42-16l42 16l20 30v60Z" fill="#dc8471"/>
  <path
    d="M94 66l24-34l42-16l42 16l24 34M136 120V76h48v44l-48-44M184 76l-48 44M152 42h16v16h-16Z"
    stroke="#fff8e8"
    stroke-width="4"
  />
}

view Market() {
  <Sky color="#dcecf2"/>
  <path d="M0 120h320v80H0Z" fill="#ead9b8"/>
  <path
    d="M14 140h300M0 164h320M20 190h300"
    stroke="#dcc79e"
    stroke-width="6"
    stroke-dasharray="14 26"
  />
  for x in [14, 118, 222] {
    <g transform="translate({x} 52)" opacity=".6">
      <path d="M4 20h4v30h68V20h4v52H4Z" fill="#d3b083"/>
      <path d="M16 46h56" stroke="#f0a958" stroke-width="10" stroke-dasharray="0 10.5"/>
      <path d="M0 24L8 0h68l8 24Z" fill="white"/>
      <path d="M0 24L8 0h13l-4 24ZM34 24l1-24h14l1 24ZM67 24L63 0h13l8 24Z" fill="#e9917f"/>
    </g>
  }
}

view Sea() {
  <Sky color="#d3ecf0"/>
  <circle cx="200" cy="66" r="20" fill="#ffe28a"/>
  <path
    d="M0 96q20 12 40 0q20 12 40 0q20 12 40 0q20 12 40 0q20 12 40 0q20 12 40 0q20 12 40 0q20 12 40 0v104H0Z"
    fill="#83c3dc"
  />
  <path d="M12 124q6 5 12 0t12 0M146 118q6 5 12 0t12 0M282 126q6 5 12 0t12 0" stroke="white"/>
  <path d="M28 140h264l22 50H6Z" fill="#dcb57c"/>
  <path d="M22 156h276M14 173h292" stroke="#b98f57"/>
}

view Moon() {
  <rect width="320" height="200" fill="#535a9e"/>
  <path
    d="M20 24h0M64 58h0M96 18h0M140 44h0M188 16h0M222 62h0M304 78h0M14 84h0M170 82h0"
    stroke="#fff4b8"
    stroke-width="4"
  />
  <circle cx="274" cy="32" r="18" fill="#83c3dc"/>
  <path d="M262 22q14-6 12 6t-8 10ZM278 36q12-4 8 6t-10 4Z" fill="#8bc06a"/>
  <path d="M0 128q160-50 320 0v72H0Z" fill="#e6e3da"/>
  <path
    d="M20 150a18 6 0 1 0 0-.1M140 124a16 5 0 1 0 0-.1M138 184a24 7 0 1 0 0-.1M268 146a16 5 0 1 0 0-.1"
    fill="#c9c5bb"
  />
}
