# Reviews

## 2027-01-09, at 91f4d01

I found three small bugs. None is in singling out, and no proved rule failed.

**What I tried**
- The built page in Chromium, with mouse and touch events, at 360, 920 and 1,366 pixels wide: pressing things twice, Escape during a drag, a tab that was frozen or brought back by Back, and saves that can't be read. Two open windows made 120 changes in turn, through two dawns, and lost none.
- 1,500 random presses, drags and waits, with the sound on, from a new tank and from a full one. After each, there was one oscillator for each fish, at the pitch shown, and every saved pitch was in its range. A fish was framed, and ten times as strong as the rest, just when Single out was pressed.
- With `stet eval`: no call solves itself in 25 nights, at three dinner times, and rehoming one fish at the start solves only call 1. Of 300 random groups of three to seven fish that have a note each to find, 295 all ate within three nights, and the rest within seven. In 300 layouts whose feeders were close but drew no warning, no diner jammed one at the other feeder.
- I didn't listen by ear, try another browser or a real phone, or kill the browser during a save.

### Bugs

"The full tank" is site/src/samples/full_tank.json, put in the browser's local storage under `tank`.

**1. Pressing a fish's mate a second time gives the pair's berth to another pair.**
- Input: open the full tank, and give Ohm 3 away, which frees one berth. Choose Nell, who has been courting Pia for longer than any other pair. Press Pia beside "Courts", which is already pressed. Serve dinner, and wait for dawn.
- Right answer: the fry is Nell and Pia's, as it is without that press. README.md says that if berths are short, "they go to the pairs that have been courting longest", and these two never stopped.
- What happened: both ate, but the fry, Quin 3, was Gus and Ada's. The press had changed Nell's card from "If both eat, a fry hatches" to "If both eat and other pairs leave a berth".

**2. A "Give away" question that's left open takes a fish from another tab's new tank.**
- Input: open the full tank, choose Ada and press "Give away…". Leave the question open. In a second tab, press New tank and Start over. Go back to the first, and press Give away.
- Right answer: nothing changes, since the fish that was asked about has gone. That's what happens to a swap's question, and the keeper never chose the new tank's Ada.
- What happened: the new tank's Ada was given away for good, with no warning, and the tank was saved with three fish.

**3. A press that changes nothing replaces a save that can't be read.**
- Input: store the full tank with its first `"accent":-6` changed to `"accent":99`, and open the page, which warns that the save can't be read. Choose Ada, and press Moss, where she already lives. Pressing Nobody, when she's courting nobody, does the same.
- Right answer: the save and the warning stay. README.md says that the page leaves such a save "alone until the keeper changes something".
- What happened: the twenty-fish save was replaced by the four founders, and after a reload the warning was gone. The old text was kept under `tank.unread`, but the page has no way to bring it back.

### For the owner to decide

These look deliberate, and README.md names the first four.
- **Murky water shows who is jammed at night.** On call 1, serve dinner at once. Just before dawn, the two fish that go hungry face away from the feeder, and the others face it. So a keeper can see whom to move with the sound off, and the try still counts as by ear.
- **A tank can throb although everyone eats.** SPEC.md says that throbbing means that someone can't find dinner. In a new tank, wait 11 seconds, send Ada and Bo to Reed, and serve dinner. All four ate, but the next day the heading said "Throbbing", since Cleo was left alone and out of tune. Clear water says that she needs company, and murky water wouldn't.
- **In the far ear, a fish that's singled out can be under ten times the rest.** In the full tank, single out Ada. By the gains that the page sets, she's about 22 times the rest on the left, but 8.5 to 8.9 times on the right. That matters to someone who hears on one side.
- **An older save keeps fish that are in unison.** In the full tank, Yara and Leo 3 both hum at 593.97 Hz, so the two sound as one tone, and can partly cancel.
- **On a phone, a slightly shaky tap costs a change.** At 360 pixels wide, on call 8, a touch on the Daphnia feeder that slid 3 pixels was free, and one that slid 5 cost a change. A real phone may ignore so small a slide.
- **On a phone, going down the names means scrolling back each time.** At 360 by 740, on call 8, choosing a name scrolls up to the card, which left only four to eight of the sixteen names in sight.
