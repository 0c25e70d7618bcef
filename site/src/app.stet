import ./stage { Stage }

view Page() {
  <main class="dark">
    <header>
      <h1>"Walnuts " <small>"at the"</small> <span>" Green Light"</span></h1>
    </header>
    <Stage/>
  </main>
}
