import ./panels/dialogs { WelcomeBack }
import ./picture/cutaway { Cutaway }
import ./session

view Page() {
  <div class="game dark">
    <header class="bar"><h1>"All Those Stairs"</h1></header>
    <main class="depths"><Cutaway/></main>
    if session.absence is some(absence) { <WelcomeBack absence={absence}/> }
  </div>
}
