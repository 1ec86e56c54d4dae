import widgets/dialog
import widgets/tooltips
import ./panels/bar { Bar }
import ./panels/dialogs { Help, WelcomeBack }
import ./panels/office { Office }
import ./panels/plaques { Plaques }
import ./panels/selling { SaleQuestion }
import ./panels/story { Celebration, News, Prologue }
import ./picture/cutaway { Cutaway }
import ./picture/overview { Overview }
import ./session

// Unless it's starting over, a tab looks for what others have saved before it saves.
claim before session.save() { session.hear_other_tabs called }
claim never uses Storage.set except [session.save, session.start_over]

view Page() {
  var shows_help = false

  <div class="game dark" class.drafting={session.is_drafting}>
    <Bar on.help={@shows_help = true}/>
    <Overview/>
    <main class="depths">
      <Prologue/>
      <Cutaway><Plaques/></Cutaway>
    </main>
    <Office/>
    if @shows_help {
      <Help on.close={@shows_help = false}/>
    } else if session.absence is some(absence) {
      <WelcomeBack absence={absence}/>
    } else if session.sale_in_question is some(sale) {
      <SaleQuestion sale={sale}/>
    } else if session.ending is some(ending) {
      <Celebration ending={ending}/>
    }
    <News/>
    <dialog.ConfirmDialog/>
    <tooltips.Tooltips/>
  </div>
}
