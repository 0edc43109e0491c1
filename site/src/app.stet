import ./picture/stage { Stage }

view Page() {
  <main>
    <h1>"Notes on the Clothesline"</h1>
    <Stage/>
  </main>
}
