// The first screen, where the listener picks a vendor and gets to know their voice.
import ../rules/vendor { Vendor }
import ../scene/portrait { Portrait }
import ../sound/melody { Phrase }
import ../sound/program
import ../state/player
import ../state/stage
import ../state/visit
import ../state/walk
import ./buttons { NotebookButton }
import ./heading { Heading }
import ./notation { Beads }
import ./places { StallSwitch }
import ./wording

pub view Meeting() {
  <Heading title="Whose voice will you follow?">
    "It’s dawn, and still quiet. Pick a vendor and learn their call. "
    "By noon, four rivals will be singing over it, in nearly the same voice."
  </Heading>
  <div class="vendors" role="group" aria-label="Vendors">
    for vendor in Vendor.all {
      <button
        class="vendor-{vendor.name}"
        aria-label="Meet {vendor.label}"
        aria-pressed={vendor == stage.target}
        on.click={stage.meet(vendor)}
      >
        <Portrait vendor={vendor}/>
        <span><strong>{vendor.label}</strong>" sells {vendor.wares}"</span>
        <small>{wording.describe(vendor.voice())}</small>
      </button>
    }
  </div>
  <div class="actions">
    <Sample phrase={:signature(stage.target)} label="Signature phrase"/>
    <Sample phrase={:call(:rise)} label="A rising call"/>
    <Sample phrase={:call(:fall)} label="A falling call"/>
  </div>
  <StallSwitch/>
  <div class="actions">
    <button class="ghost" on.click={visit.go_to(:workshop)}>"Build your own crowd"</button>
    <NotebookButton/>
    <button class="primary" on.click={walk.begin()}>"Follow {stage.target.label}"</button>
  </div>
  <p class="footnote">"Nine rounds, about six minutes. Turn your sound on. Headphones help."</p>
}

view Sample(phrase: Phrase, label: Str) {
  live sample = program.solo(stage.singer, phrase, stage.placement)
  live is_sounding = player.playing?.cues == @sample.cues

  <button class="sample" class.sounding={@is_sounding} on.click={player.play(@sample)}>
    <span><Beads phrase={phrase} pace={stage.singer.voice.pace}/></span>
    {label}
  </button>
}
