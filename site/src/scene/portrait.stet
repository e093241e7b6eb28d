// A vendor's head and shoulders.
import ../rules/vendor { Vendor }
import ./mouth { Mouth }

// A round picture that stands by itself, beside the vendor's name.
pub view Portrait(vendor: Vendor) {
  <svg class="portrait vendor-{vendor.name}" viewBox="-42 -42 84 84" aria-hidden="true">
    <Figure vendor={vendor}/>
  </svg>
}

// The middle of the face is at the origin.
pub view Figure(vendor: Vendor, mouth: Mouth? = none) {
  <g class="figure-{vendor.name}">
    <path class="shirt" d="M-33 58V46q0-21 22-22h22q22 1 22 22V58z"/>
    <path class="cloth" d="M-18 58V25h5v13h26V25h5V58z"/>
    <path class="skin" d="M-7 15v10q7 8 14 0V15z"/>
    <circle class="skin" r="22"/>
    <Hair vendor={vendor}/>
    <path class="cheeks" d="M-14 7h.1M14 7h.1"/>
    <path class="eyes" d="M-8-1v1M8-1v1"/>
    if mouth is some(open) {
      <ellipse class="mouth" cy="13" rx={open.width} ry={open.height}/>
    } else {
      <path class="line" d="M-5 12q5 4 10 0"/>
    }
    if vendor is :bruno {
      <path class="hair" d="M0 4q-9-2-13 6 8 1 13-3 5 4 13 3-4-8-13-6z"/>
    }
  </g>
}

view Hair(vendor: Vendor) {
  match vendor {
    :bruno => {
      <path class="hair" d="M-23 2v-14h46V2l-5-11h-36z"/>
      <path class="cloth" d="M-24-9q-2-19 22-19 21 0 25 14l8 5z"/>
    }
    :mira => {
      <circle class="hair" cy="-28" r="10"/>
      <path class="hair" d="M-23 6q-4-30 23-30T23 6Q18-8 0-14-18-8-23 6z"/>
      <path class="trim" d="M-8-24q8-4 16 0M-23 11v2M23 11v2"/>
    }
    :tomas => {
      <path class="hair" d="M-22 2q-2 27 22 28Q24 29 22 2 17 22 0 21-17 22-22 2z"/>
      <path class="cloth" d="M-21-10q0-22 21-22t21 22z"/>
      <path class="trim" d="M-21-10h42"/>
    }
    :odile => {
      <path
        class="hair"
        d="M-21 6a9 9 0 0 1-4-16 10 10 0 0 1 13-14 14 14 0 0 1 24 0 10 10 0 0 1 13 14 9 9 0 0 1-4 16Q19-13 0-13T-21 6z"
      />
      <path class="glasses" d="M-2 0a6 6 0 1 0 0 .1h4a6 6 0 1 0 0-.1"/>
    }
    :kofi => {
      <path class="straw" d="M-36-10q8-7 19-8 2-14 17-14t17 14q11 1 19 8z"/>
      <path class="trim" d="M-15-18h30"/>
    }
  }
}
