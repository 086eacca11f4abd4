import ./card { Card }

view Page() {
  <div class="page light">
    <header class="masthead">
      <h1>"The Caller’s Lost Card"</h1>
    </header>
    <main>
      <Card/>
    </main>
  </div>
}
