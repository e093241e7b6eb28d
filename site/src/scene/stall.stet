// One stall, which is drawn with the middle of its awning's top edge at the origin.
import ../rules/vendor { Vendor }
import ../state/listening
import ../state/player
import ./mouth { Mouth, chorus_mouth, mouth_at }
import ./portrait { Figure }

pub view Stall(vendor: Vendor, is_open: Bool, is_target: Bool) {
  live lips: Mouth? = match player.playing {
    some(playing) if listening.phase is :singing(_) and player.time >= 0.0 and is_open =>
      chorus_mouth(playing, player.time)
    some(playing) => mouth_at(playing, player.time, vendor)
    none => none
  }

  <g
    class="stall vendor-{vendor.name}"
    class.singing={@lips is not none}
    class.open={is_open}
    class.target={is_target}
  >
    <ellipse class="shadow" cy="190" rx="96" ry="8"/>
    <rect class="back" x="-78" y="30" width="156" height="120"/>
    <circle class="halo" cy="94" r="50"/>
    <g class="seller"><Figure vendor={vendor} mouth={@lips}/></g>
    <path class="song" d="M56 78q7 12 0 24m9-31q11 19 0 38M-56 78q-7 12 0 24m-9-31q-11 19 0 38"/>
    for x in [-52, 52] {
      <g transform="translate({x} 138)"><Wares vendor={vendor}/></g>
    }
    <g class="shutter">
      <rect x="-78" y="30" width="156" height="116"/>
      <path d="M-78 58h156m0 14h-156m0 14h156m0 14h-156m0 14h156m0 14h-156"/>
    </g>
    <path class="posts" d="M-80 30V188M80 30V188"/>
    <rect class="counter" x="-82" y="146" width="164" height="43" rx="2"/>
    <rect class="ledge" x="-88" y="143" width="176" height="8" rx="3"/>
    <rect class="plate" x="-44" y="157" width="88" height="26" rx="13"/>
    <text class="name" y="176">{vendor.label}</text>
    <Awning/>
    if is_target { <text class="yours" y="212">"▲ your vendor"</text> }
  </g>
}

view Awning() {
  for stripe in 0..7 {
    (top, bottom) = (stripe * 22 - 77, stripe * 26 - 91)
    <g class="stripe" class.pale={stripe % 2 == 1}>
      <path d="M{top} 0h22L{bottom + 26} 28h-26z"/>
      <path class="scallop" d="M{bottom} 28h26v4a13 11 0 0 1-26 0z"/>
    </g>
  }
}

const heap = [(-16, 0), (0, 0), (16, 0), (-8, -11), (8, -11), (0, -22)]

view Wares(vendor: Vendor) {
  for at, (x, y) in heap key at {
    <g class="ware" transform="translate({x} {y})">
      match vendor {
        :bruno => {
          <circle r="7.5"/>
          <path class="leaf" d="M-3-6l3 2 3-2"/>
        }
        :mira => <path d="M-10 0Q-6-7 0-7T10 0Q6 7 0 7T-10 0z"/>
        :tomas => <path class="fish" d="M-10 0q7-9 15-1l5-4v10l-5-4q-8 8-15-1z"/>
        :odile => <ellipse rx="6.5" ry="7.5"/>
        :kofi => {
          <circle r="9"/>
          <path class="leaf" d="M-2-8q-5 8 0 16M2-8q5 8 0 16"/>
        }
      }
    </g>
  }
}
