import ./art/face { Face }
import ./rules/tooth { Tooth }

view Page() {
  <main class="page">
    <h1>"Double the Tooth Money"</h1>
    <div class="columns">
      <div class="left"><Face tooth={Tooth { looseness: 18, soreness: 3 }} hair={:curls}/></div>
      <div class="right"><Face tooth={Tooth { soreness: 5 }} hair={:spikes} mood={:hurting}/></div>
    </div>
  </main>
}
