import ./explore { Explore }

view Page() {
  <div class="page">
    <header class="masthead">
      <h1>"Before, After " <em>"or"</em> " Concurrent"</h1>
      <p>"The picture has a left and a right. Causality only has chains."</p>
    </header>
    <main class="sheet"><Explore/></main>
  </div>
}
