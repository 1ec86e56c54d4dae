// The column of controls beside the cutaway.
import widgets/tabs
import ./advice { Foreman }
import ./books { Books }
import ./crews { Crews }
import ./drafting { DraftingSwitch }
import ./planning { Planning }
import ./supplies { Supplies }

table Desk | title: Str {
  crews    | "Crews"
  supplies | "Supplies"
  books    | "Books"
  plan     | "Plan"
}

pub view Office() {
  var desk = Desk.crews

  <aside class="office" aria-label="Orders">
    <DraftingSwitch/>
    <Foreman/>
    <tabs.Tabs
      id="desks"
      aria-label="Desks"
      items={Desk.all}
      selected={@desk}
      on.select={@desk = value}
    >
      view label(tab) { {tab.title} }
    </tabs.Tabs>
    <tabs.Panel id="desks">
      match @desk {
        :crews => <Crews/>
        :supplies => <Supplies/>
        :books => <Books/>
        :plan => <Planning/>
      }
    </tabs.Panel>
  </aside>
}
