// The first screen, where the listener picks a vendor and gets to know their voice.
import ../rules/vendor { Vendor }
import ../scene/portrait { Portrait }
import ../state/visit
import ./wording

pub view Meeting() {
  <hgroup>
    <h2>"Whose voice will you follow?"</h2>
    <p>
      "It’s dawn, and still quiet. Pick a vendor and learn their call. "
      "By noon, four rivals will be singing over it, in nearly the same voice."
    </p>
  </hgroup>
  <div class="vendors" role="group" aria-label="Vendors">
    for vendor in Vendor.all {
      <button
        class="vendor-{vendor.name}"
        aria-label="Meet {vendor.label}"
        aria-pressed={vendor == visit.target}
        on.click={visit.choose(vendor)}
      >
        <Portrait vendor={vendor}/>
        <span><strong>{vendor.label}</strong>" sells {vendor.wares}"</span>
        <small>{wording.describe(vendor.voice())}</small>
      </button>
    }
  </div>
}
