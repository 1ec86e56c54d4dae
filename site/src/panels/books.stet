// The accounts: where every crown, every ration and every piece of treasure is.
import fields
import extra/data_table
import ../rules/ledger { savings }
import ../rules/places { daylight }
import ../rules/stair { all_treasure }
import ../rules/treasure { Pile, Treasure }
import ../session
import ./entry { Entry }

pub view Books() {
  stair = session.game.stair
  ledger = stair.ledger

  <div class="stack">
    <article class="book crowns">
      <h3>"Crowns"</h3>
      <dl class="accounts">
        <Entry label="Your savings" amount={savings}/>
        <Entry label="Brought up" amount={ledger.earned}/>
        <Entry label="Paid for food" amount={ledger.slate - ledger.food_bill}/>
        <Entry label="Spent on hands and gear" amount={-ledger.spent}/>
        <Entry label="In the purse" amount={ledger.purse} is_total/>
        <Entry label="Still owed to the baker" amount={ledger.slate}/>
      </dl>
      <p>
        "The baker takes what she's owed from each load, but never more than three quarters of it."
      </p>
    </article>
    <article class="book rations">
      <h3>"Rations"</h3>
      <dl class="accounts">
        <Entry label="Stored" amount={stair.rations_stored()}/>
        <Entry label="Carried" amount={stair.rations_carried()}/>
        <Entry label="Eaten" amount={stair.eaten}/>
        <Entry label="Baked" amount={stair.baked} is_total/>
      </dl>
    </article>
    <article class="book">
      <h3>"Treasure"</h3>
      <Inventory raised={stair.landings[daylight].pile}/>
      <p>"Coins are counted by the sack. A sack weighs the same as a ration."</p>
    </article>
  </div>
}

data Lot { kind: Text, weight: Int, worth: Text, below: Text, raised: Text }

pub Lot is fields.Fields

view Inventory(raised: Pile) {
  live lots = Treasure.all.map(kind => Lot {
    kind: kind.one,
    weight: kind.weight,
    worth: kind.worth.with_commas(),
    below: (all_treasure.count(kind) - raised.count(kind)).with_commas(),
    raised: raised.count(kind).with_commas(),
  })

  live columns = [
    data_table.column("kind", "Kind", sortable: false),
    data_table.column("weight", "Weight", sortable: false, numeric: true),
    data_table.column("worth", "Worth", sortable: false, numeric: true),
    data_table.column("below", "Below", sortable: false, numeric: true),
    data_table.column("raised", "Raised", sortable: false, numeric: true),
  ]
  live table = data_table.table(@lots, lot => lot.kind, @columns)

  <data_table.Table table={@table} label="Treasure" cards={false}/>
}
