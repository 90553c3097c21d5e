# Reviews

## 2027-01-09, at fa2f4e0

### What was tried
The built site was driven in Chromium, with a software GPU, and compared with a separate model that
solves the equations directly and spells links. None of this found a fault:
- 26 random drawings were opened by their links, and each was set to nine winds, 1% to 5% and 100%
  among them. Every ring was within 0.82 of a ticket, and heaps, rings and sources added up.
- Some 450 random presses, by mouse and by finger, set posts, untied, drew, cleared, undid, tipped,
  canceled and opened. The rings, menus, ribbons and links always matched the model.
- Sixteen raffles or more ran at each of 1%, 99% and 100%, with no ticket lost and no panic. A hint
  at 1% takes about 45 ms.
- 26 odd addresses were opened, with Back and Forward between drawn fairs, and buttons pressed twice.
- The slider has the same place and size at 1% as at 100%, for each stall of six fairs, on screens
  from 320 to 1,920 pixels across.

### Bugs
All three are small.

1. **On a touch screen 320 pixels across, a heap of 100,000 is cut short.**
   - Input: open `/#7` at 320 × 568 with a touch screen (in a test, `add_touch_screen()` before the
     visit). Tap Pause, Draw and "Tip all here".
   - Right: Cider Press's heap reads "100,000". README.md says that the table's figures are whole,
     up to 100,000, on screens from 320 pixels across.
   - Seen: it reads "100,…", and `overflows_horizontally(css(".ledger td:nth-child(2)"))` is true.
     It's whole with a mouse, or from 330 pixels. Three names are cut too, as "Toffee Ap…",
     "Hook-a-D…" and "Coconut …", on every touch screen that was tried, up to 1,024 × 768.
     A `whole_page` screenshot shows none of this.
2. **Letting go of any other key ends a gust that G is holding.**
   - Input: open `/#cwgwhnwxgsfxqf`, which is the farm with the rivals resting. Focus Tombola's name,
     and hold G for eight seconds, so that Hot Pies' heap falls to about 4,600. With G still down,
     tap H, and wait twelve seconds.
   - Right: Hot Pies stays near 4,800, as it does without the tap. README.md says that a key's gust
     ends when it's let go or the focus moves, and neither has happened.
   - Seen: the gust ends, and Hot Pies is back at 21,504.
3. **Hint says to untie a ribbon when none is tied.**
   - Input: open `/#qjtkxkxrstrtnf`, and press Hint.
   - Right: "No single change would help.", as on the drawing board. All five ribbons are spare, and
     "Untie all" is disabled.
   - Seen: "No single change would help. Try untying a ribbon."

### For the owner to decide
- **In a near calm, a share isn't the chance of winning the next raffle,** though "How it works" says
  "your share is your chance". The golden ticket always starts at Coconut Shy, and a light wind
  seldom takes it off its course. On the farm at 1% with the rivals resting, Tombola, Hot Pies and
  Fiddlers each have a ring of 33%. Yet Hot Pies, with the smallest of those heaps, won the first
  bell from 11 of the 12 links, one for each stall that you can play, such as `/#nzbnvntfpgwmps`.
  Its calculated chance is 89% at 1%, 58% at 5% and 30% at 15%. Should the page say so?
- **Two taps on Draw can throw the fair away.** On a touch screen 390 pixels across, "Open the fair"
  appears right under the finger. A second tap half a second later replaces the fair without
  asking, and its ribbons, wins and clock can't be brought back. A quicker double tap did no harm,
  and nor did the other sizes that were tried.
- **Back after a refused link restarts the fair.** In `/#7`, tie a ribbon and type `#hello`. The page
  keeps the ribbon, but going Back to mend the address loses it. README.md gives this as a limit.
- **Back from a drawn fair to `/` changes only the address.** The drawn fair goes on, and Forward
  then restarts it. The fair that it replaced is gone, unless its link was copied.
- **The slider still jumps between its ends,** by 15 to 18 pixels, for a few stalls on some screens.
  In `/#7` as Fortunes, on a touch screen at 320 × 568, it's 18 pixels lower from 5% to 99% than at
  1% or 100%. The ticket asked only that the two ends match.
