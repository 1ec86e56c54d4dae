// The beginning, the news from each landing, and the two endings.
import widgets/dialog
import widgets/toasts
import ../picture/treasures { Statue, Trove }
import ../play/game { tick_time }
import ../play/timeline { Ending }
import ../rules/places { Depth, daylight }
import ../session
import ../words
import ./entry { Entry }

// It stays until the first crown is spent.
pub view Prologue() {
  if session.game.stair.ledger.spent > 0 { return }

  <section class="prologue">
    <h2>"The dragon is gone. The hoard is yours."</h2>
    <p>
      "It's also nine hundred steps down, and porters eat. Start with the coins that you dropped "
      "on the way out. " <b>"Add a porter to the Foxes, and watch the bottleneck."</b>
    </p>
  </section>
}

table news(depth: Depth) -> Str {
  0 or 1 => "The Root Cellar. This is where you gave up on the copper."
  2      => "The Bat Gallery. There's silver here, once it's been wiped."
  3      => "The Ossuary. The porters ask if these were the last porters."
  4      => "The Glowcap Grotto. No, you can't eat them. Someone has checked."
  5      => "The Weeping Hall. Five hundred steps down, everyone sees why."
  6      => "The Crystal Vault. The crystals are salt, but the throne is real."
  7      => "The Cold Forge. The bread is as hard as the anvil by now."
  8      => "The Scorched Gate. It's still warm. One flight to go."
  else   => "The Hoard! The statue is bigger than you remembered."
}

pub view News() {
  var told = session.game.deepest

  task tell {
    restart on session.game.deepest

    if session.game.deepest > @told { toasts.show(news(session.game.deepest), duration: 7s) }
    @told = session.game.deepest
  }

  <toasts.ToastList/>
}

pub view Celebration(ending: Ending) {
  game = session.game
  ledger = game.stair.ledger
  (title, detail) = match ending {
    :statue_raised => (
      "The statue sees daylight",
      "Nine hundred steps, nine cranes and nine very tired mules. Nobody has thought where to put it.",
    )
    :all_raised => (
      "Every last coin",
      "The lair is empty, the porters have calves like oak, and the baker has bought a castle.",
    )
  }

  <dialog.Dialog class="celebration" aria-label={title} on.close={session.dismiss_ending()}>
    <svg viewBox="-220 -190 440 196" aria-hidden="true">
      <g transform="scale(0.95)"><Trove pile={game.stair.landings[daylight].pile}/></g>
      <Statue/>
      <rect x="-220" width="440" height="6" fill="#6f9a45"/>
    </svg>
    <h2>{title}</h2>
    <p>{detail}</p>
    <p class="verdict">
      "The statue was up in {words.length_of_time(tick_time * (game.statue_raised_at else game.ticks))}. "
      "Food has cost {100 * ledger.food_bill / ledger.earned}% of all that you've raised."
    </p>
    <dl class="accounts">
      <Entry label="Crowns brought up" amount={ledger.earned}/>
      <Entry label="In the purse" amount={ledger.purse}/>
      <Entry label="Still owed to the baker" amount={ledger.slate}/>
      <Entry label="Rations eaten" amount={game.stair.eaten}/>
      <Entry label="Porters" amount={game.stair.porters.size}/>
    </dl>
    <footer>
      <button class="primary" on.click={session.dismiss_ending()}>
        if ending == :all_raised { "Sit down at last" } else { "Fetch the rest" }
      </button>
    </footer>
  </dialog.Dialog>
}
