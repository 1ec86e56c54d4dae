// The bar along the top, with the figures that matter most.
import icons { Icon }
import ../rules/stair { all_treasure }
import ../session
import ../words

pub view Bar(on.help) {
  ledger = session.game.stair.ledger
  per_mille = ledger.earned * 1000 / all_treasure.worth()

  <header class="bar">
    <h1>"All Those Stairs"</h1>
    <dl>
      <div class="purse">
        <dt>"Crowns to spend"</dt>
        <dd><Icon name={icons.coins}/>{ledger.purse.with_commas()}</dd>
      </div>
      <div class="income">
        <dt>"Next minute's haul"</dt><dd>"+{session.next_minute.earned.with_commas()}"</dd>
      </div>
      <div class="food">
        <dt>"Its food bill"</dt><dd>{words.amount(-session.next_minute.food_bill)}</dd>
      </div>
      <div class="debt"><dt>"Owed to the baker"</dt><dd>{ledger.slate.with_commas()}</dd></div>
      <div class="raised">
        <dt>"{per_mille / 10}.{per_mille % 10}% raised"</dt>
        <dd><progress aria-label="Treasure raised" max="1000" value={per_mille}></progress></dd>
      </div>
    </dl>
    <button class="ghost small" on.click={on.help()}>
      <Icon name={icons.scroll_text}/>"How to play"
    </button>
  </header>
}
