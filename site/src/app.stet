import ./picture/cutaway { Cutaway }

view Page() {
  <div class="game dark">
    <header class="bar"><h1>"All Those Stairs"</h1></header>
    <main class="depths"><Cutaway/></main>
  </div>
}
