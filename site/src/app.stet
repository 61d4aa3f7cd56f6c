import ./stage { Stage }

view Page() {
  <main>
    <h1>"What Is Everyone Waiting For"</h1>
    <Stage/>
  </main>
}
