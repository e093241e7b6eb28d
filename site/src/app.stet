import ./rules/vendor { Vendor }
import ./scene/market { Market }
import ./screens/meeting { Meeting }
import ./state/visit

view Page() {
  <div class="light">
    <header>
      <h1>"One Voice in the Market"</h1>
      <Market daylight={0.0} target={visit.target} open={Vendor.all}/>
    </header>
    <main class="screen"><Meeting/></main>
  </div>
}
