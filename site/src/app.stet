import ./panels/bar { Bar }
import ./panels/crews { Crews }
import ./panels/dialogs { WelcomeBack }
import ./picture/cutaway { Cutaway }
import ./session

view Page() {
  <div class="game dark">
    <Bar/>
    <main class="depths"><Cutaway/></main>
    <aside class="office" aria-label="Orders"><Crews/></aside>
    if session.absence is some(absence) { <WelcomeBack absence={absence}/> }
  </div>
}
