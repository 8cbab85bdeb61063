import ./views/play { Play }

view Page() {
  <div class="shop dark">
    <header class="masthead">
      <h1>"The " <em>"Endless"</em> " Barber Pole"</h1>
    </header>
    <main><Play/></main>
  </div>
}
