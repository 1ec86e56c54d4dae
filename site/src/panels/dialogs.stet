import widgets/dialog
import ../session { Absence }
import ../words
import ./books { Entry }

pub view WelcomeBack(absence: Absence) {
  <dialog.Dialog aria-label="While you were away" on.close={session.dismiss_absence()}>
    <h2>"While you were away"</h2>
    <p>"You were gone for {words.length_of_time(absence.length)}."</p>
    <dl class="accounts">
      <Entry label="Crowns brought up" amount={absence.earned}/>
      <Entry label="Rations eaten" amount={absence.eaten}/>
      <Entry label="Added to the purse" amount={absence.kept} is_total/>
    </dl>
    <footer>
      <button class="primary" on.click={session.dismiss_absence()}>"Back to work"</button>
    </footer>
  </dialog.Dialog>
}
