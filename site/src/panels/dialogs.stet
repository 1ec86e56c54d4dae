import widgets/dialog
import ../session { Absence }
import ../words

pub view WelcomeBack(absence: Absence) {
  <dialog.Dialog aria-label="While you were away" on.close={session.dismiss_absence()}>
    <h2>"While you were away"</h2>
    <p>"You were gone for {words.length_of_time(absence.length)}."</p>
    <dl class="accounts">
      <div><dt>"Crowns brought up"</dt><dd>{absence.earned.with_commas()}</dd></div>
      <div><dt>"Rations eaten"</dt><dd>{absence.eaten.with_commas()}</dd></div>
      <div class="total"><dt>"Added to the purse"</dt><dd>{absence.kept.with_commas()}</dd></div>
    </dl>
    <footer>
      <button class="primary" on.click={session.dismiss_absence()}>"Back to work"</button>
    </footer>
  </dialog.Dialog>
}
