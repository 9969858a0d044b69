import ./picture/panorama { Panorama }
import ./picture/stage { Actor, Shot }
import ./rules/rider { Rider, outset }

const title_shot = Shot {
  cast: [
    Actor { rider: outset, apart: 0 },
    Actor { rider: Rider { strength: 5, things: [:parasol], companions: [:dog] }, apart: 0 },
  ],
  you: 0,
  guest: 1,
  hour: :dusk,
  weather: :clear,
}

view Page() {
  <main class="dark">
    <Panorama shot={title_shot} label="Two riders keep pace on either side of a fence, at sunset."/>
    <h1>"Across the Long Fence"</h1>
  </main>
}
