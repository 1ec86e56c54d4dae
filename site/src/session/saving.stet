// The save, which every tab shares.
part of session

fn save() { @saved.set(@current) }

// A tab that was frozen may not have heard of another's orders yet, and mustn't undo them.
fn hear_other_tabs() { @saved.read_again() }

// Every tab plays the same game, so each takes up what another has saved.
fn take_up_their_save() {
  now = Clock.now()
  keep_up(now)
  ours = copy @current
  if @saved.value is some(theirs) { @current = theirs }
  keep_up(now)
  if @absence is some(shown) and Absence.between(shown.left, @current, now) is none {
    dismiss_absence()
  }

  // Most saves bring no news, and then the foreman's buttons can stay still.
  if @current != ours { intervene(:their_save) }
}

task report_lost_save {
  if @saved.is_unreadable {
    toasts.show(
      "Your saved game couldn't be read, so this is a new one.",
      kind: :warning,
      duration: 0s,
    )
  }
}

task keep_saving {
  loop {
    await sleep(5s)

    // The save has no lock, so this could overwrite an order that another tab is just saving.
    // A hidden tab has only time to add, and that can be played again.
    if not Window.is_visible() { continue }
    hear_other_tabs()
    save()
  }
}
