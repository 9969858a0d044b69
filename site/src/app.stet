import ./picture/panorama { Panorama }

view Page() {
  <main class="dark">
    <Panorama/>
    <h1>"Across the Long Fence"</h1>
  </main>
}
