# Reviews

Each review describes the commit that it names. README.md's limits give the bugs that remain, and the
owner's answers to the questions.

## 2027-01-09, at fa2f4e0

### What was tried
The built site was driven in Chromium, with a software GPU, and compared with a separate model that
solves the equations directly and spells links. None of this found a fault:
- 26 random drawings were opened by their links, and each was set to nine winds, 1% to 5% and 100%
  among them. Every ring was within 0.82 of a ticket, and heaps, rings and sources added up.
- Some 450 random presses, by mouse and by finger, set posts, untied, drew, cleared, undid, tipped,
  canceled and opened. The rings, menus, ribbons and links always matched the model.
- Sixteen raffles or more ran at each of 1%, 99% and 100%, with no ticket lost and no panic. A hint
  at 1% takes about 45 ms.
- 26 odd addresses were opened, with Back and Forward between drawn fairs, and buttons pressed twice.
- The slider has the same place and size at 1% as at 100%, for each stall of six fairs, on screens
  from 320 to 1,920 pixels across.

### Bugs
All three are small.

1. **On a touch screen 320 pixels across, a heap of 100,000 is cut short.**
   - Input: open `/#7` at 320 × 568 with a touch screen (in a test, `add_touch_screen()` before the
     visit). Tap Pause, Draw and "Tip all here".
   - Right: Cider Press's heap reads "100,000". README.md says that the table's figures are whole,
     up to 100,000, on screens from 320 pixels across.
   - Seen: it reads "100,…", and `overflows_horizontally(css(".ledger td:nth-child(2)"))` is true.
     It's whole with a mouse, or from 330 pixels. Three names are cut too, as "Toffee Ap…",
     "Hook-a-D…" and "Coconut …", on every touch screen that was tried, up to 1,024 × 768.
     A `whole_page` screenshot shows none of this.
2. **Letting go of any other key ends a gust that G is holding.**
   - Input: open `/#cwgwhnwxgsfxqf`, which is the farm with the rivals resting. Focus Tombola's name,
     and hold G for eight seconds, so that Hot Pies' heap falls to about 4,600. With G still down,
     tap H, and wait twelve seconds.
   - Right: Hot Pies stays near 4,800, as it does without the tap. README.md says that a key's gust
     ends when it's let go or the focus moves, and neither has happened.
   - Seen: the gust ends, and Hot Pies is back at 21,504.
3. **Hint says to untie a ribbon when none is tied.**
   - Input: open `/#qjtkxkxrstrtnf`, and press Hint.
   - Right: "No single change would help.", as on the drawing board. All five ribbons are spare, and
     "Untie all" is disabled.
   - Seen: "No single change would help. Try untying a ribbon."

### For the owner to decide
- **In a near calm, a share isn't the chance of winning the next raffle,** though "How it works" says
  "your share is your chance". The golden ticket always starts at Coconut Shy, and a light wind
  seldom takes it off its course. On the farm at 1% with the rivals resting, Tombola, Hot Pies and
  Fiddlers each have a ring of 33%. Yet Hot Pies, with the smallest of those heaps, won the first
  bell from 11 of the 12 links, one for each stall that you can play, such as `/#nzbnvntfpgwmps`.
  Its calculated chance is 89% at 1%, 58% at 5% and 30% at 15%. Should the page say so?
- **Two taps on Draw can throw the fair away.** On a touch screen 390 pixels across, "Open the fair"
  appears right under the finger. A second tap half a second later replaces the fair without
  asking, and its ribbons, wins and clock can't be brought back. A quicker double tap did no harm,
  and nor did the other sizes that were tried.
- **Back after a refused link restarts the fair.** In `/#7`, tie a ribbon and type `#hello`. The page
  keeps the ribbon, but going Back to mend the address loses it. README.md gives this as a limit.
- **Back from a drawn fair to `/` changes only the address.** The drawn fair goes on, and Forward
  then restarts it. The fair that it replaced is gone, unless its link was copied.
- **The slider still jumps between its ends,** by 15 to 18 pixels, for a few stalls on some screens.
  In `/#7` as Fortunes, on a touch screen at 320 × 568, it's 18 pixels lower from 5% to 99% than at
  1% or 100%. The ticket asked only that the two ends match.

## 2027-01-09, second review, at 919ba6e

The code hasn't changed since the review above, so its findings stand and aren't repeated.

### What was tried
This review looked at the page around the rules. The built site was driven in Chromium, with a
software GPU, and with touch and high contrast emulated. It was tried in 24 window sizes, most of them
short or nearly square, and with the panel scrolled while the fair ran. None of this found a fault:
- The GPU was taken away with a menu open, and on a tipped drawing board that was then canceled.
- A ribbon's menu was left open through the rivals, a bell and the warden.
- The table was sorted by each column, and Cancel and Hint were pressed twice on five screens.
- The page was left and returned to by Back, and was opened 5,120 pixels across.
- A rival's gain doesn't float up again after Cancel, or when the screen is turned.

### Bugs
No figure was wrong, and no ticket or ribbon was lost.

1. **On a small phone held sideways, tapping a signpost changes your stall.**
   - Input: open `/#7` on a touch screen at 667 × 331, which is a 667 × 375 phone less a browser's
     bar. Tap the middle of the post between Coconut Shy and Tombola.
   - Right: its menu opens. README.md says that each name and signpost can be pressed, on a phone too.
   - Seen: no menu opens, and you're playing Coconut Shy in place of Cider Press. Three of the 24
     posts choose a stall there, five at 640 × 304, and nine at 568 × 320, where names hide some of
     the signs. All 24 work at 667 × 375 and at 640 × 360.
2. **In a small window that's a little wider than it's tall, the green shrinks to nothing.**
   - Input: open `/#7` at 412 × 380 or 360 × 340, as on half of a phone's split screen. Or open it
     at 320 × 256, which is a 1,280 × 1,024 window zoomed to 400%.
   - Right: the village can be seen and pressed, as it can at 320 × 568. README.md speaks of screens
     from 320 pixels across.
   - Seen: at 412 the green is 52 pixels wide, with the names piled on each other. At 360 and at 320
     it has no width, and nothing says that it's missing, though the panel says "Press a signpost".
3. **On "Untie the ribbon", the dashed rings show what "No sign" would do.**
   - Input: open `/#7`, pause at once, and tie Puppets → Tombola. Open that post again, and go down
     its menu to "Untie the ribbon", by the mouse or the down arrow.
   - Right: the dashed rings show the effect of untying, or aren't drawn. Untying costs Cider Press
     2,002 tickets, and takes Puppets' ring from 11,909 to 27,135.
   - Seen: "No sign −155" stays marked in gold, and its dashed rings stay, close to the present
     ones. So a choice that loses more than half of your share looks nearly harmless.
4. **On a phone held sideways, the panel scrolls by itself when a rival moves.**
   - Input: open `/#7` on a touch screen at 844 × 390, scroll the panel to its end, and touch nothing
     for twenty seconds.
   - Right: the slider and the pace buttons stay where they are, as they do at 320 × 568.
   - Seen: they jump down 25 pixels at about 0:55, and again at about 0:50. Pause is 30 pixels tall,
     and "The wind takes 15%" is then where it was. With the table sorted by Heap, and in a hurry,
     they move 98 pixels in twenty seconds, which takes Pause almost off the screen.
5. **In high contrast, the choice that a hint marks can't be read, and spent ribbons look spare.**
   - Input: with `forced-colors: active`, as in a Windows contrast theme, open `/#7` and pause. Press
     Hint, take its choice, and press Hint again.
   - Right: "Fortunes → Cider Press" can be read, and four of the five ribbons look spare.
   - Seen: its words are white on pale cream in a light theme, and black on dark brown in a dark
     one. All five ribbons look the same.

### For the owner to decide
- **A hint can cost you first place.** README.md says to try for first, and that Hint finds "the best
  single change", but it goes by tickets alone. In `/#mccvmtjtbxfkqf`, Puppets is 1st, and taking the
  hint gains 2,482 tickets and leaves it 3rd. In a separate model that followed hints in 150
  villages, 44 of 2,753 lowered the player's place. Should the menu give the place too?
- **A hint can be only rounding.** In `/#fqdqtqdmsskxqf`, it offers "No sign +1", which takes a ribbon
  and leaves Tombola's true share as it was. In that model, 17 of the hints were like this.
- **On an upright phone, a hint's post can be out of view.** In `/#7` at 390 × 664, scroll Hint to the
  middle of the screen and tap it. Its menu opens over the panel's heading, while its post and nearly
  all of the green are above the screen. Should the page scroll to them?
