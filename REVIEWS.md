# Reviews

## 2027-01-09, at 91f4d01

I found three small bugs. None is in singling out, and no proved rule failed.

**What I tried**
- The built page in Chromium, with mouse and touch events, at 360, 920 and 1,366 pixels wide: pressing things twice, Escape during a drag, a tab that was frozen or brought back by Back, and saves that can't be read. Two open windows made 120 changes in turn, through two dawns, and lost none.
- 1,500 random presses, drags and waits, with the sound on, from a new tank and from a full one. After each, there was one oscillator for each fish, at the pitch shown, and every saved pitch was in its range. A fish was framed, and ten times as strong as the rest, just when Single out was pressed.
- With `stet eval`: no call solves itself in 25 nights, at three dinner times, and rehoming one fish at the start solves only call 1. Of 300 random groups of three to seven fish that have a note each to find, 295 all ate within three nights, and the rest within seven. In 300 layouts whose feeders were close but drew no warning, no diner jammed one at the other feeder.
- I didn't listen by ear, try another browser or a real phone, or kill the browser during a save.

### Bugs

"The full tank" is site/src/samples/full_tank.json, put in the browser's local storage under `tank`.

**1. Pressing a fish's mate a second time gives the pair's berth to another pair.**
- Input: open the full tank, and give Ohm 3 away, which frees one berth. Choose Nell, who has been courting Pia for longer than any other pair. Press Pia beside "Courts", which is already pressed. Serve dinner, and wait for dawn.
- Right answer: the fry is Nell and Pia's, as it is without that press. README.md says that if berths are short, "they go to the pairs that have been courting longest", and these two never stopped.
- What happened: both ate, but the fry, Quin 3, was Gus and Ada's. The press had changed Nell's card from "If both eat, a fry hatches" to "If both eat and other pairs leave a berth".

**2. A "Give away" question that's left open takes a fish from another tab's new tank.**
- Input: open the full tank, choose Ada and press "Give away…". Leave the question open. In a second tab, press New tank and Start over. Go back to the first, and press Give away.
- Right answer: nothing changes, since the fish that was asked about has gone. That's what happens to a swap's question, and the keeper never chose the new tank's Ada.
- What happened: the new tank's Ada was given away for good, with no warning, and the tank was saved with three fish.

**3. A press that changes nothing replaces a save that can't be read.**
- Input: store the full tank with its first `"accent":-6` changed to `"accent":99`, and open the page, which warns that the save can't be read. Choose Ada, and press Moss, where she already lives. Pressing Nobody, when she's courting nobody, does the same.
- Right answer: the save and the warning stay. README.md says that the page leaves such a save "alone until the keeper changes something".
- What happened: the twenty-fish save was replaced by the four founders, and after a reload the warning was gone. The old text was kept under `tank.unread`, but the page has no way to bring it back.

### For the owner to decide

These look deliberate, and README.md names the first four.
- **Murky water shows who is jammed at night.** On call 1, serve dinner at once. Just before dawn, the two fish that go hungry face away from the feeder, and the others face it. So a keeper can see whom to move with the sound off, and the try still counts as by ear.
- **A tank can throb although everyone eats.** SPEC.md says that throbbing means that someone can't find dinner. In a new tank, wait 11 seconds, send Ada and Bo to Reed, and serve dinner. All four ate, but the next day the heading said "Throbbing", since Cleo was left alone and out of tune. Clear water says that she needs company, and murky water wouldn't.
- **In the far ear, a fish that's singled out can be under ten times the rest.** In the full tank, single out Ada. By the gains that the page sets, she's about 22 times the rest on the left, but 8.5 to 8.9 times on the right. That matters to someone who hears on one side.
- **An older save keeps fish that are in unison.** In the full tank, Yara and Leo 3 both hum at 593.97 Hz, so the two sound as one tone, and can partly cancel.
- **On a phone, a slightly shaky tap costs a change.** At 360 pixels wide, on call 8, a touch on the Daphnia feeder that slid 3 pixels was free, and one that slid 5 cost a change. A real phone may ignore so small a slide.
- **On a phone, going down the names means scrolling back each time.** At 360 by 740, on call 8, choosing a name scrolls up to the card, which left only four to eight of the sixteen names in sight.

## 2027-01-09, at 73169f2

This review looked where the one above didn't. I found three more small bugs, all in how the page takes a touch, a key or a click. No proved rule failed. The code hasn't changed, so the three above still stand.

**What I tried**
- The built page in Chromium, in windows from 320 to 1,920 pixels wide, with phones emulated both upright and sideways: the keyboard, two fingers, high contrast, and whether the tank shifts under the pointer. A double click or tap on "Give away…" or on a full shelter didn't answer the question that it opened.
- Storage that's full or blocked. Play went on, and records lasted for the visit. When it was full, the page said that it couldn't save, and saved both of my records with the next result once there was room.
- No Web Audio, sound that was suspended for six of the tank's days, and going Back to a tab that had been sounding after another was turned on. Only the other was then on.
- The full tank on a processor slowed six times. It fell to 12 frames a second, and its clock kept time. I also killed the browser after a save.
- With `stet eval`: in 9,600 tries, each of a call's par changes was made at a random tick of day 1, and each dinner was served at a random time. All were solved by the third dawn. Moving just one piece, to any of about 200 places, solved only call 2, whose par is 1.
- I didn't listen by ear, or try another browser, a real phone or a screen reader.

### Bugs

**1. On a phone that's held sideways, the tank blocks scrolling, and trying to scroll costs a change.**
- Input: on a touch screen of 740 by 360, or 844 by 390, start call 8. Scroll until the tank is in the middle of the screen. Swipe up from the bottom middle, to get to the card and the names.
- Right answer: the keeper can get to the rest of the page without altering the tank. Serve dinner is above it, and Single out is below.
- What happened: the tank is taller than the screen, and fills it but for 11 pixels at each side. The page didn't scroll. The swipe dragged the Daphnia feeder, and the tally went to "1 change". Swipes at three other places didn't scroll either, and only one in the strip at the edge did.

**2. After a click on a fish, an arrow key can move its shelter.**
- Input: in a window of 1,366 by 600, start call 1. Click Hana on the upper edge of her back, at (720, 346) in the tank's units. Her card opens, partly below the window. Press the Down arrow to scroll to it.
- Right answer: the page scrolls, as it does after a click on her middle. README.md and the help say that the arrows move a piece that the keeper has tabbed to. Here the keeper chose a fish, and no piece was ringed.
- What happened: the page didn't scroll, Reed moved, and the tally went to "1 change", which is all of that call's par. Of 45 clicks in a grid over her, all chose her, and 21 also gave Reed the keys.
- Also: after a click on Reed itself, Alt+Left and Command+Left, which are browsers' keys for Back, were taken by the page. Each moved Reed and cost a change.

**3. In some windows, a click on a fish can rehome it.**
- Input: open a new tank in a window of 1,024 by 768, with scroll bars that take up room. Choose Dov, press Moss, and close his card. While he's still swimming out of Reed, click him, and let the mouse slip one pixel between press and release.
- Right answer: he's chosen, and still lives in Moss. README.md says that a drag rehomes a fish and a click chooses it. That's what happens without the slip, and with it in five wider windows.
- What happened: the tank shrank by 15 pixels as his card opened, and he was sent back to Reed. It takes a fish that's over a shelter other than its own, so it's rare. The tank also shrinks in this way at 920 by 700, and on call 8 at 960 by 700, where I didn't try the click.

### For the owner to decide

- **A killed browser can undo a change that was saved.** README.md names this. I gave Ada away from the full tank, and killed Chromium eight seconds later. She was back when it reopened, and the page didn't say that anything was lost.
- **In high contrast, the roster's chart is blank.** With forced colors, no range bars are drawn, and only jammed fish have a mark for their pitch. The Hz figures remain, and each card still gives its fish's range.
