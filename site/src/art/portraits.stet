// The villagers' faces. Each is drawn round the origin, in a circle of radius 50.
import ../villagers { Villager }

// A villager's roof, coat and card share this color.
pub table color_of(villager: Villager) -> Literal {
  :baker      => "#a85d1b"
  :widow      => "#5b4a78"
  :twins      => "#33784a"
  :postman    => "#2f66a8"
  :poet       => "#96406f"
  :hatter     => "#1f7577"
  :hermit     => "#75603f"
  :matchmaker => "#bb4468"
  :butler     => "#474c57"
  :landlady   => "#9c4128"
  :teacher    => "#66701f"
  :sailor     => "#1d6f96"
  :stargazer  => "#373d8c"
}

table skin_of(villager: Villager) -> Literal {
  :postman or :matchmaker or :stargazer => "#c98e62"
  :teacher or :sailor                   => "#a9714b"
  :poet or :hatter or :baker            => "#efbd92"
  else                                  => "#fad6b8"
}

pub view Portrait(villager: Villager) {
  <svg class="portrait ink" viewBox="-54 -58 108 112" aria-hidden="true">
    <Bust villager={villager}/>
  </svg>
}

pub view Bust(villager: Villager) {
  <circle r="50" fill="#fff6df" stroke={color_of(villager)} stroke-width="6"/>
  <path d="M-36 35Q-30 22 0 22T36 35A50 50 0 0 1-36 35Z" fill={color_of(villager)}/>
  if villager == :twins {
    <g transform="translate(-21 6) scale(.8) rotate(-8)"><Head villager={villager}/></g>
    <g transform="translate(21 6) scale(.8) rotate(8)"><Head villager={villager}/></g>
  } else {
    <Head villager={villager}/>
  }
}

view Head(villager: Villager) {
  <BehindHead villager={villager}/>
  <circle cy="2" r="26" fill={skin_of(villager)}/>
  <path d="M-17 10h0M17 10h0" stroke="#e8705f" stroke-width="9" opacity=".45"/>
  <path d="M-9 1v1M9 1v1" stroke-width="5.5"/>
  <path d="M-7 14Q0 25 7 14Z" fill="#8c2f2a" stroke-width="2"/>
  <Features villager={villager}/>
}

view BehindHead(villager: Villager) {
  match villager {
    :widow => <path d="M-36 30Q-42-36 0-36T36 30Z" fill="#352c45"/>
    :poet => <path d="M-33 24Q-38-26 0-26T33 24Z" fill="#5a3825"/>
    :matchmaker => <path
      d="M-26 22a13 13 0 0 1-7-22a14 14 0 0 1 12-23a24 20 0 0 1 42 0a14 14 0 0 1 12 23a13 13 0 0 1-7 22Z"
      fill="#3a2420"
    />
    :landlady => <circle cy="-32" r="13" fill="#d9772f"/>
    :teacher => <path d="M-30 18Q-36-22 0-22T30 18Z" fill="#2f2420"/>
    else => {}
  }
}

view Features(villager: Villager) {
  match villager {
    :baker => {
      <path d="M-21-14v-12a13 13 0 1 1 7-22a16 13 0 0 1 28 0a13 13 0 1 1 7 22v12Z" fill="white"/>
      <path d="M0 9q-9-4-17 5q10 4 17-1q7 5 17 1q-8-9-17-5Z" fill="#6b4226" stroke-width="1.5"/>
    }
    :widow => {
      <path d="M-26 0Q-24-25 0-25T26 0Q10-6 0-17Q-10-6-26 0Z" fill="#d9d6de"/>
      <path d="M-14 33h0M-7 36h0M0 37h0M7 36h0M14 33h0" stroke="white" stroke-width="6"/>
    }
    :twins => <path
      d="M-26-2Q-28-26-4-26l3-9l5 9Q28-26 26-2l-9-9l-8 4l-8-6l-9 6l-7-4Z"
      fill="#e07b2a"
    />
    :postman => {
      <path d="M-24-13l-6-19q30-12 60 0l-6 19Z" fill="#2f66a8"/>
      <path d="M-26-13h52q-26 15-52 0Z" fill="#1f2f4a"/>
      <circle cy="-25" r="5" fill="#f5c542"/>
      <path d="M16 24l29-6l4 20l-29 6ZM16 24l17 8l12-14" fill="white"/>
    }
    :poet => {
      <path d="M-28-8Q-44-30-4-34Q30-36 25-15Z" fill="#96406f"/>
      <path d="M28 40Q24 6 49-8Q52 22 30 30" fill="white"/>
    }
    :hatter => {
      <path d="M-18-17l-5-36h46l-5 36Z" fill="#1f7577"/>
      <path d="M-19-27h38l-1 10h-36Z" fill="#f5c542"/>
      <path d="M-34-18q34 6 68 0q-4 9-34 9t-34-9Z" fill="#1f7577"/>
      <path d="M0 35l-13-7v14l26-14v14Z" fill="#f5c542"/>
    }
    :hermit => {
      <path d="M-25 8Q-24 44 0 44T25 8Q12 16 0 9Q-12 16-25 8Z" fill="white"/>
      <path d="M-15-8l10-1M5-11l10 2" stroke="white" stroke-width="5"/>
      <path d="M-4 21h8"/>
      <path d="M25 4Q38 0 33-25l19 12Q42 12 25 8Z" fill="#f5c542"/>
    }
    :matchmaker => <path d="M20-12C-4-26 10-44 20-32C32-44 44-26 20-12Z" fill="#f0587e"/>
    :butler => {
      <path d="M-26 0Q-26-26 0-26T26 0Q20-14 0-18Q-20-14-26 0Z" fill="#2b2b33"/>
      <path d="M-13 27L0 49l13-22Z" fill="white"/>
      <path d="M0 33l-8-4v8l16-8v8Z" fill="#2b2b33"/>
      <circle cx="9" cy="1" r="8" stroke="#b98a16"/>
    }
    :landlady => {
      <path d="M-26 2Q-28-26 0-26T26 2Q20-8 8-15Q-8-4-26 2Z" fill="#d9772f"/>
      <path d="M43 22h7v14h-7M23 16h20v28h-20Z" fill="#f5c542"/>
      <path d="M22 18a6 6 0 0 1 4-9a8 6 0 0 1 14 0a6 6 0 0 1 4 9Z" fill="white"/>
    }
    :teacher => {
      <path d="M-20-26v12q20-6 40 0v-12M-38-30L0-42l38 12L0-20Z" fill="#3b3b45"/>
      <path d="M35-29v17" stroke="#e2a813" stroke-width="4"/>
      <path d="M-2 1a8 8 0 1 0 0 .1h4a8 8 0 1 0 0-.1" stroke="#fff6df"/>
    }
    :sailor => {
      <path d="M-19-24q19-22 38 0" fill="white"/>
      <path d="M-24-10l-6-16q30-6 60 0l-6 16q-24-6-48 0Z" fill="white"/>
      <path d="M-26 34h52M-17 43h34" stroke="white" stroke-width="4"/>
    }
    :stargazer => {
      <path d="M-29-10L6-55l23 45q-29-8-58 0Z" fill="#373d8c"/>
      <path d="M3-37l3 7h7l-6 5l2 7l-6-4l-6 4l2-7l-6-5h7Z" fill="#f5c542" stroke="none"/>
    }
  }
}
