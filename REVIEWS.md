# Reviews

## 2027-01-09, at 2769d3b

A puff is written as (x, y, size). I played the built site in Chromium, with a mouse, keys and an
emulated touch screen, in windows from 320 to 1400 wide. I had no real phone and no other browser.

These all went as they should:

- Early puffs, an early press that raises her, held keys on the sea, the buttons and both cards, and
  Start over and Undo with air on its way.
- Following the hints to a win at all nine wrecks, from random positions, and a hint after 25 that
  were dropped. The slowest took 2 seconds.
- Two tabs that each win, a reload, a logbook that's old, cut short or nonsense, and full storage.
- 27,000 random dives at any aim, through the rules alone. The air always settled, the hint's
  forecast was always right, and early puffs always ended just as waiting did.

### Bug: in a scrolled page, a second press of Undo spends a breath

**Input.** In a window of 1366 by 650, at Puddle Duck, click (370, 600, 3) twice, and let the air
settle. Scroll to the bottom, where the pearls and the wrecks are. Click Undo, and 0.7 seconds later
click again without moving the mouse.

**Right answer.** Both breaths come back, leaving 5 breaths and empty holds. Undo takes back a step
for each press, and the ticket says "No breath is spent that I didn't ask for."

**What it did.** The first click took back a breath, and the page jumped 60 pixels, which put Puff
under the pointer. The second click blew a puff, leaving 3 breaths and 6 in the bow. Another Undo
takes that back.

Two taps 0.45 seconds apart do the same at 390 by 664 or 375 by 553, scrolled down by 160, and at
844 by 390, scrolled down by 70. The other buttons jump from under the pointer too:

- **Show me.** At 1280 by 600, scrolled to the bottom of a fresh Puddle Duck, click Hint, wait, and
  double click Show me. The size should be the 2 that's shown. The second click hit the slider, and
  made it 8.
- **Puff.** At 390 by 664, scrolled down by 160, two taps on Puff 0.3 seconds apart should blow one
  puff and do nothing else. The second hit the slider, and changed the size from 1 to 4.

### For the owner to decide

I saw each of these, and each could be what you want.

1. **An early aim shows the reef before the pufferfish turn.** At Old Grumble, a second after
   (520, 600, 10), the guarded ledge has "3 of 12" and spills right. A puff blown then meets "3 of 4",
   spilling left, so (420, 600, 10) sends 9 to the bow.
2. **Leaving before the winning air lands wins nothing.** At Puddle Duck, puff (370, 600, 7) and
   (480, 600, 5), and a second later press `R` or choose Marigold. No pearl is won, though another
   puff at that moment would have raised her for all three. After Marigold there's no Undo.
3. **Space, pressed in rhythm, runs on into the card.** Press it once a second with (370, 600, 1) at
   Puddle Duck. The seventh press is Try again, and the eighth spends a breath of the new dive.
4. **A slow double tap can spend two breaths.** At Puddle Duck, the air of (580, 450, 1) settles in
   under half a second, so two taps on Puff 0.47 seconds apart both puff. The ticket allows a press
   in still water, but also says that a double tap spends one breath.
5. **Space doesn't puff after a click on the slider, on Sound or on the page's background,** even
   with the mouse back over the sea. The letter keys still work on the slider.
6. **A hint can say to go back from a dive that can be won,** as README.md allows. At Oyster Girl,
   after (570, 620, 4), (270, 620, 1), (490, 530, 7) and (560, 470, 7), it says to take back 1
   breath, but (409, 520, 10) raises her. That was so in 3 of 2,400 random dives at the first four
   wrecks, looking only at the last breath.

### What's called proved

In a scratch copy, all 138 claims were still proved after each of these slips, so README.md now says
that they're only tested:

- The sea lets deep bubbles rise straight through rock, or moves them as if there were no reef.
- The page blows a puff of 10, whatever size was chosen.

Having Undo write to the logbook was refused, as it should be.

## 2027-01-09, again, at 8522438

The code is the same as above, so that bug and those cases still stand. I looked where that review
didn't, in the built site in Chromium. Touch, the pen and high contrast were emulated.

These all went as they should:

- Leaving the page, winning in another tab, and coming back to win again, with the browser's page
  cache on and off. Storage that's blocked, and a hint when offline or with no worker script.
- A double tap on each button of both cards, at seven phone sizes. A click behind the help, a double
  click on Dive in, and a win while the help is open.
- A pen, the other mouse buttons, a slow double click, the wheel with a key held, and presses whose
  times are out of order.
- Reduced motion, a default font of 24 pixels, three other locales, and early puffs on a processor
  six times slower.
- 582 random steps on the page, with hints, Undo, resizing and muting among them. After each, the
  air added up, the boat and the pearls followed the rules, and the words on the canvas matched the
  page's. No sound began while it was muted, and there were no errors.

### Bug: by keyboard, a second press of Undo spends a breath

**Input.** In a window of 1366 by 900, where nothing scrolls, blow (370, 560, 3) twice by Space at
Puddle Duck, and let the air settle. Press Tab three times, to reach Undo. Press Enter twice, 0.2
seconds apart.

**Right answer.** Both breaths come back, leaving 5 breaths and empty holds. Undo takes back a step
for each press, and the ticket says "No breath is spent that I didn't ask for."

**What it did.** The first Enter took back a breath, and the second blew a puff, leaving 3 breaths
and 6 in the bow, as before. Space does the same, here 0.7 seconds apart. Two Enters on the card's
"Take back the last breath" spend that breath again, and the card comes back.

It's a small one, since `U` works and the breath can be undone. It looks like the bug above, but
needs no scrolling and no pointer.

### For the owner to decide

1. **In high contrast, a won pearl can't be seen.** With forced colors on, win all three at Puddle
   Duck. The card shows nothing beside each goal, and at Marigold, button 1 has no pearls, while
   every unwon pearl is still a ring. Both gauges' bars are gone too, though their figures stay.
2. **The winning card shows pearls from earlier dives as if they were this one's.** Win all three at
   Puddle Duck, and then raise her with (370, 600, 4) twice and (480, 600, 6). Under "You used 3
   breaths and 14 units of air", it lights "in 2 breaths" and "with 12 units".
3. **Two clicks on "Take back the last breath" replace that breath.** With 0.7 seconds between them,
   the second lands on the sea where the card was, and blows the fifth breath there.
4. **A triple click can spend two breaths,** as it does with 0.3 seconds between clicks. README.md
   promises one breath only for a double click.
5. **Puff does nothing while another finger is on the sea.** At 844 by 390, hold the aim with one
   thumb and tap Puff with the other. It works once the first thumb is lifted.
6. **The letter keys need a Latin layout.** On a Russian one, the `X` key doesn't change the size.
