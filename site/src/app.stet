import widgets/tooltips
import ./panels/bar { Bar }
import ./panels/dialogs { WelcomeBack }
import ./panels/office { Office }
import ./panels/plaques { Plaques }
import ./picture/cutaway { Cutaway }
import ./picture/overview { Overview }
import ./session

view Page() {
  <div class="game dark">
    <Bar/>
    <Overview/>
    <main class="depths"><Cutaway><Plaques/></Cutaway></main>
    <Office/>
    <tooltips.Tooltips/>
    if session.absence is some(absence) { <WelcomeBack absence={absence}/> }
  </div>
}
