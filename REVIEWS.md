# Reviews

## 2027-01-08, at c8746ab

Three small bugs. I found no way to break the spec's four rules, to gain a crown by selling, or to cause a panic.

### What I tried

- **The built page in Chromium, on the real clock:** selling, declining and reloading; double clicks on Sell and on its answer; two windows that wait to sell one hoist; a frozen tab; Escape while a week away is counted; full storage; a save cut short, and five that each break a proved rule; a phone's screen.
- **1,400 random clicks** in four stages of a game, with the four rules checked on the save after each, and an hour away after each stage.
- **500 games with muddled crews and 1,834 random sales,** in a test that isn't committed. All ran out of work, and the foreman had a remedy for each that wasn't cleared. His advice cleared 117 of the first 120 within three hours, and the other three still had coins below.

### Bugs, worst first

Each starts after the relay's ten minutes, as in TICKET.md.

1. **A sale that you've accepted isn't made if the tab sleeps for two minutes.**
   - Input: send the Herons to the Glowcap Grotto, and build a windlass there as they arrive, so that its basket fills. Press Sell, then "Sell for 150". The page says "The sale will be made as soon as the basket has been wound up and emptied." Freeze the tab for 125 seconds, as a locked phone would, and close the welcome back.
   - Right: the windlass is sold for 150, as it is within 45 seconds if you watch. README.md says that the sale goes through once the basket has been emptied, and names only a reload, a changed hoist and drafting as ending the wait. At the least, "you're told whenever something is dropped".
   - Seen: the windlass is still there and nothing was paid. The question is back as if it had never been answered, with no message.
2. **While you draft, the foreman offers to move a porter from a crew to that same crew.**
   - Input: press "Form a crew at the Ossuary", switch on drafting, and add six porters to the Newts.
   - Right: under "The Newts have no porters", a remedy borrows from another crew, or none is offered. README.md says that his remedies are for the company as planned.
   - Seen: his first remedy is "Borrow one of the Newts". It adds the step "Move one of the Newts to the Newts".
3. **A sale isn't dropped if its hoist was changed and then changed back.**
   - Input: build a windlass from the Root Cellar, and press Sell. In a second window, sell it and build another, which leaves 1,066. Accept in the first window.
   - Right: README.md says "If another tab or the plan changes that hoist meanwhile, or drafting is switched on, the sale is dropped and you're told."
   - Seen: the new windlass is sold, and the purse holds 1,216. The sale is also made if drafting was switched on and off again. The sum is right, so the owner may prefer to change that sentence.

### For the owner to decide

README.md names each of these, and each could hurt a player.

- **Should a hoist that no food reaches be sellable?** That's the ticket's "hoist on the wrong flight". Once the Herons reach the Glowcap Grotto, disband them and build a windlass there. Its basket fills, and after eight hours it still can't be sold. The question does say where the mule needs food.
- **Should the save have a lock?** With two windows in view and 60 porters, one of 595 orders, a release, was lost with no message.
- **Should Sell warn before the statue is priced out?** It takes persistence. With only the statue left and 192,045 in the purse, selling and rebuilding a treadwheel 246 times left 7,545, and no coins to earn more from. The foreman then still asks for a crane at 8,000.
- **Should a crew's change join a step that's impossible?** Draft ash frames and a load of 9 for the Foxes, remove the frames, and then lengthen the Foxes' stretch. The slider springs back, since the change has joined the impossible step. Only the Plan tab says why.

### What the claims still permit

I planted three slips in a copy, and the claims of the functions that held them were all still proved. A change to a crew also set it to bring up nothing, `Timeline.give` carried out each order twice, and removing one step emptied the plan. README.md now lists those jobs as only tested.
