import ./rules/vendor { Vendor }
import ./scene/market { Market }
import ./screens/meeting { Meeting }
import ./sound/speaker { Speaker, WebSpeaker }
import ./state/player
import ./state/visit

with Speaker = WebSpeaker {}

view Page() {
  <div class="light">
    <header>
      <h1>"One Voice in the Market"</h1>
      <Market daylight={0.0} target={visit.target} open={Vendor.all}/>
    </header>
    <main class="screen">
      if player.has_no_sound {
        <p class="alert danger" role="alert">
          "This browser can’t synthesize sound, and the market is nothing without it. Try another."
        </p>
      }
      <Meeting/>
    </main>
  </div>
}
