// The market square, in which the sun climbs and the stalls open as the morning goes on.
import ../rules/vendor { Vendor }
import ./stall { Stall }

// `daylight` goes from 0 at dawn to 1 at noon.
pub view Market(daylight: F64, target: Vendor, open: [Vendor]) {
  <div class="sky">
    <div class="day" style.opacity={daylight}></div>
    <svg
      viewBox="0 0 1000 330"
      role="img"
      aria-label="The market. Open stalls: {open.map(it => it.label).join(", ")}."
    >
      <g
        class="sun"
        style.translate="{20.0 + 860.0 * daylight}px {66.0 - 32.0 * daylight.sqrt()}px"
      >
        <circle r="52" opacity="0.25"/>
        <circle r="28"/>
      </g>
      <Town/>
      <rect class="ground" x="-1500" y="284" width="4000" height="46"/>
      for vendor in Vendor.all {
        <g transform="translate({100 + 200 * Int(vendor)} 112)">
          <Stall vendor={vendor} is_open={open.has(vendor)} is_target={vendor == target}/>
        </g>
      }
    </svg>
  </div>
}

// One block of houses is repeated past both edges of the picture, to fill a wide window.
view Town() {
  for block in -3..5 {
    <g transform="translate({block * 520} 0)">
      <path
        class="houses"
        d="M0 290V96l38-20 38 20v14h22V84h74v20h14V66l8-4V50l14-16 14 16v12l8 4v46h30V92l44-22 44 22v16h18V98a34 34 0 0 1 68 0v8h16V80h52v22h19V290z"
      />
      <path
        class="windows"
        d="M38 94v12M118 94v10M135 94v10M152 94v10M208 62v14M304 88v12M466 90v10M486 90v10"
      />
      for x in [25, 155, 285, 415] { <path class="arch" d="M{x} 290v-90a40 40 0 0 1 80 0v90z"/> }
    </g>
  }
}
