// A puzzle in which a dolphin raises sunken boats with puffs of air.
import ./chart { Chart, Goals }
import ./game
import ./outcome { Outcome }
import ./panel { AirCount, BoatGauges, Controls }
import ./stage { Stage }

view Page() {
  <main class="dark">
    <header>
      <h1>"Air for the Wreck"</h1>
      <h2>{game.wreck.name}</h2>
      <p class="tip">{game.wreck.tip}</p>
    </header>
    <div class="stage"><Stage/><Outcome/></div>
    <Controls/>
    <BoatGauges/>
    <AirCount/>
    <footer class="progress"><Goals/><Chart/></footer>
  </main>
}
