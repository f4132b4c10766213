import ./views/stage { Stage }

view Page() {
  <main class="dark">
    <h1>"Masks Behind the Curtain"</h1>
    <Stage/>
  </main>
}
