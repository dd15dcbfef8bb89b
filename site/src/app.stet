import ./board/board { Board }

view Page() {
  <main class="page">
    <header class="masthead"><h1>"Double the Tooth Money"</h1></header>
    <Board/>
  </main>
}
