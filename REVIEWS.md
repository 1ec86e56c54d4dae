# Reviews

## 2027-01-08, at c8746ab

Three small bugs. I found no way to break the spec's four rules, to gain a crown by selling, or to cause a panic.

### What I tried

- **The built page in Chromium, on the real clock:** selling, declining and reloading; double clicks on Sell and on its answer; two windows that wait to sell one hoist; a frozen tab; Escape while a week away is counted; full storage; a save cut short, and five that each break a proved rule; a phone's screen.
- **1,400 random clicks** in four stages of a game, with the four rules checked on the save after each, and an hour away after each stage.
- **500 games with muddled crews and 1,834 random sales,** in a test that isn't committed. All ran out of work, and the foreman had a remedy for each that wasn't cleared. His advice cleared 117 of the first 120 within three hours, and the other three still had coins below.

### Bugs, worst first

Each starts after the relay's ten minutes, as in TICKET.md.

1. **A sale that you've accepted isn't made if the tab sleeps for two minutes.**
   - Input: send the Herons to the Glowcap Grotto, and build a windlass there as they arrive, so that its basket fills. Press Sell, then "Sell for 150". The page says "The sale will be made as soon as the basket has been wound up and emptied." Freeze the tab for 125 seconds, as a locked phone would, and close the welcome back.
   - Right: the windlass is sold for 150, as it is within 45 seconds if you watch. README.md says that the sale goes through once the basket has been emptied, and names only a reload, a changed hoist and drafting as ending the wait. At the least, "you're told whenever something is dropped".
   - Seen: the windlass is still there and nothing was paid. The question is back as if it had never been answered, with no message.
2. **While you draft, the foreman offers to move a porter from a crew to that same crew.**
   - Input: press "Form a crew at the Ossuary", switch on drafting, and add six porters to the Newts.
   - Right: under "The Newts have no porters", a remedy borrows from another crew, or none is offered. README.md says that his remedies are for the company as planned.
   - Seen: his first remedy is "Borrow one of the Newts". It adds the step "Move one of the Newts to the Newts".
3. **A sale isn't dropped if its hoist was changed and then changed back.**
   - Input: build a windlass from the Root Cellar, and press Sell. In a second window, sell it and build another, which leaves 1,066. Accept in the first window.
   - Right: README.md says "If another tab or the plan changes that hoist meanwhile, or drafting is switched on, the sale is dropped and you're told."
   - Seen: the new windlass is sold, and the purse holds 1,216. The sale is also made if drafting was switched on and off again. The sum is right, so the owner may prefer to change that sentence.

### For the owner to decide

README.md names each of these, and each could hurt a player.

- **Should a hoist that no food reaches be sellable?** That's the ticket's "hoist on the wrong flight". Once the Herons reach the Glowcap Grotto, disband them and build a windlass there. Its basket fills, and after eight hours it still can't be sold. The question does say where the mule needs food.
- **Should the save have a lock?** With two windows in view and 60 porters, one of 595 orders, a release, was lost with no message.
- **Should Sell warn before the statue is priced out?** It takes persistence. With only the statue left and 192,045 in the purse, selling and rebuilding a treadwheel 246 times left 7,545, and no coins to earn more from. The foreman then still asks for a crane at 8,000.
- **Should a crew's change join a step that's impossible?** Draft ash frames and a load of 9 for the Foxes, remove the frames, and then lengthen the Foxes' stretch. The slider springs back, since the change has joined the impossible step. Only the Plan tab says why.

### What the claims still permit

I planted three slips in a copy, and the claims of the functions that held them were all still proved. A change to a crew also set it to bring up nothing, `Timeline.give` carried out each order twice, and removing one step emptied the plan. README.md now lists those jobs as only tested.

## 2027-01-08, a second look, at 956f2cc

Five more bugs, all in the controls, the forecasts or the advice. None loses a crown, and I saw no panic. The code hasn't changed since the review above, so its three bugs are still open.

### What I tried

- **The built page in Chromium,** where the last review didn't go: swipes and interrupted touches; 200 random drags of a stretch, by mouse and by finger; dragging steps while the plan carries them out; every button at widths from 320 to 1,500, and a phone on its side; a slow processor; a clock that's put back; blocked storage; the Back button; Start over with two windows open; a killed browser. The touches, the slow processor and the clock were emulated, so none was tried on a real phone.
- **54 random plans in nine stages of a game,** each started and then left for ten minutes with the page closed. All four figures of every forecast came true, and each save kept the spec's four rules.
- **Some 1,500 muddled companies of up to 60 porters,** in a test that isn't committed, to find one that eats for ever. All ran out of work, the slowest after ten days.
- **A week away.** It took under two seconds to count for companies that had taken the advice, and 40 seconds for one of 38 porters with very light loads.

### Bugs, worst first

Unless it says otherwise, each starts after the relay's ten minutes, as in TICKET.md.

1. **On a phone, scrolling through the crews changes their orders.**
   - Input: at 390 by 800, swipe straight up to get to the Herons, starting with your finger on the track of the Foxes' Load or Stretch. The sliders lie on the right, where a thumb scrolls.
   - Right: the list scrolls, and the crews stay as they were, since you gave no order.
   - Seen: the list scrolls, and the setting jumps to where the finger landed and is saved. One swipe took the load from 8 to 6, and another sent the Foxes down to the Glowcap Grotto. One near the left end set a load of 3, with which no food reaches the Herons.
2. **While you draft, the foreman's advice goes in a circle.**
   - Input: switch on drafting, and press his first remedy twelve times.
   - Right: once the Herons have been sent to the Glowcap Grotto, he asks for porters for them, as he does by hand, or offers nothing more. README.md says that his remedies are for the company as planned, and that the advice doesn't go in circles.
   - Seen: after sending the Herons, he offers "New crew at the Ossuary" four times, and then disbands one of those crews and forms it again, over and over. The plan has twelve steps, and eleven form or disband a crew with no porters.
   - Also seen: shorten the Foxes' stretch to the Root Cellar by hand, and then draft his cure for "No food reaches the Herons". He goes on offering "Disband the Herons", though in the plan they're fed.
3. **On a slow processor, a large company's plan has no forecast for much or all of the time.**
   - Input: take the advice for 40 minutes from a new game, which hires all 60 porters. With a paused plan of two steps, open the Plan tab at 390 by 800, and slow the processor by Chromium's own throttle. Then touch nothing.
   - Right: once the forecast is ready it stays in view, and is renewed within ten seconds, as README.md says.
   - Seen: slowed four times, it came after 7 seconds and kept going back to "…", for 18 seconds of 40 in all. Slowed six times, it showed for under a second in 90. It stayed in view at full speed, and when slowed three times. This machine draws without a GPU, so a real phone may do better.
4. **If a drag is interrupted, the card shows a stretch that the crew doesn't have.**
   - Input: drag the Foxes' bottom thumb to the Ossuary with a finger, and have the touch canceled before it lifts, as a call or a gesture of the phone's own would.
   - Right: either the Foxes go to the Ossuary, or the thumb goes back.
   - Seen: a minute later, and after another order, the card still says "Daylight to Ossuary". The Foxes still end at the Bat Gallery, and nothing says that the order wasn't given.
5. **If the clock is put back, the bar's next minute and the bottleneck can freeze.**
   - Input: in a new game, pass the pointer over the foreman's card and away. Put the computer's clock back an hour, and watch for 100 seconds.
   - Right: the Root Cellar is bare by then, so the bar says "+0" and the foreman says "Nothing comes up from the Bat Gallery". That's what happens if the pointer never crossed his card.
   - Seen: the purse goes up to 208 as it should, but the bar still promises "+240" and the foreman still says "The Foxes are flat out".

### For the owner to decide

- **Should an order outlast a browser that's killed?** README.md names this gap. I built a windlass, killed Chromium ten seconds later and opened it again. The windlass was gone and its 300 crowns were back, with no message.
- **Should a double click on Start leave the plan paused?** The second click lands on Pause. The tab says so, but someone who then leaves for the night comes back to a plan that hasn't run.

The review above asks whether the save should have a lock. The ticket on plans (b8e5094) has already answered no, and has accepted forged saves and larders with no queue, so I left those alone.
