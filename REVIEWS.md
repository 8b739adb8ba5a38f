# Reviews

## 2027-01-08, of 2aff29a

One bug was found. Bands and tiles count from 1, as on the page.

### What was tried

The built page was driven in Chromium by mouse, touch and keys, at sizes from 320×568 to 1920×1000.

- Random sessions on all seven charters, of aiming, mooring, turning, salvaging, hoisting, undoing and looking ahead. After each step, the sky, figures, forecast, star marks, outlook and save were compared with a separate model of the rules. In some 9,000 steps they differed only where a press on the card did nothing. Each of those that was traced had hit a stack of toasts, and with the toasts hidden, 1,620 steps all agreed.
- Sails on a raft of eleven, on one that crosses the edge and has no room, and on rafts that face each other.
- A town of 42 districts on turn 30, played to its end. An aim took about 50 ms.
- Double clicks and taps on buttons that give way to others, keys while a question is open, and a reload during the winning turn.
- Two tabs running at once, a tab from before sails, full storage, and saves that were cut short or had a refused move.

It wasn't tried in another browser, on a real phone or with a screen reader.

### Bug: from the keyboard, Turn door and Salvage can pass to a district that wasn't picked

This happens in the view of a turn after the win, when the move changes the winning turn.

**Input.** In a fresh First Harvest, moor a farm in band 3, tile 9, door north. Move the mouse off the board, and press Escape. Press `n` 6 times, and `]` 10 times. Press Left, Up, Left, Left and Enter, which picks the home that's shown in band 2, tile 5, and is in tile 1 today. Tab to **Turn door**, and press Enter. Then press Enter again to turn it back.

**The right answer.** The picked home's door turns north, and then south again, and the outlook goes back to "you finish on turn 14". README.md says that a district that's picked in the view is the one that's turned or salvaged. That's what happens if the home is picked with the mouse.

**What it did.** After the first press, the card still read "Home", "In band 2, tile 5, door south", as if nothing had happened. But it was now the card of the other home, in today's tile 3, and Turn door kept the focus. The second press turned that other home. Both doors ended up north, 2 coins were spent, and the outlook was "time runs out at 3 stars".

**Salvage does the same.** With that farm on turn 0, press `]` 15 times, and then Left, Up, Left and Enter, to pick the dock. Tab to **Salvage**, and press Enter twice. Only the dock should go, as it does when it's picked with the mouse. The home in today's tile 9 was salvaged too.

Undo takes back either.

### For the owner to decide

README.md names each of these gaps. They aren't counted as bugs, but could hurt a player.

- **There's no Redo, and a held `z` repeats.** Holding it on turn 13 of First Harvest undid the whole game without asking, and saved that. Start over asks before it does the same.
- **A tab from before sails can overwrite newer play.** With one open, hoist a sail in a new tab. The old tab says "this is a fresh start", but goes on showing the game from before the sail. One turn there replaces the save, and the new tab loses its sail without a word. The text is kept under `sliding-clouds.unread`, but the page has no way to bring it back. Today's build also says "a fresh start", and keeps its game and medals, if the save is damaged while it's open.
- **A save with a refused move is cut short without a word.** One with ten turns, and a refused move after the first, opened on turn 1, and the next move replaced it. Only a damaged save or a change to the rules could cause that.
- **Sharing can cost a medal.** In First Harvest, with the farm above, a second observatory in band 1, tile 10, on turn 9 puts off the win from turn 14 (gold) to turn 17 (silver). The outlook does foretell it.

## 2027-01-09, of 491e7d6

Two new bugs were found. The last review's bug is still open, and is wider than it says.

### What was tried

This review looked where the last one didn't. It drove the built page in headless Chromium.

- Open Sky, against a separate model of the rules. Sixteen planets were played to the end by touch, in 582 random steps, with storms that drift each way. None of those charted a star, so five more were loaded with towns of up to 34 districts, and run to the result and on to another planet. The sky, figures, outlook and best score always agreed.
- Displays scaled to 125% and 200%, the browser's zoom, windows that scroll, a 4K screen, a phone on its side, large text and high contrast.
- A reset of the browser's graphics, Back after another tab had played, and a tab that was frozen and woken.
- Storage that's blocked, cleared by another tab, or full and then freed. The page went on each time, and said so when it couldn't save.
- Other keyboard layouts, Caps Lock, a pen, and a result that opens over the list of charters.

The input and the devices were emulated. It still hasn't been tried in another browser, on a real phone or with a screen reader.

### Bug 1: a click can moor on a different tile from the one that's aimed at

There are two ways to see it. In both, the mouse doesn't move between the aim and the click.

**After the wheel has scrolled the page.** Use a window that the page doesn't fit, such as 1280×551 or 800×900. In a fresh Two Doors, press `2`, and point at the middle of band 3, tile 11. The card reads "New home", "In band 3, tile 11", "in 4 Meets a farm, gets 6 food". Turn the wheel down one notch, as you would to read a forecast. The page scrolls, and the card stays the same. Click.

It moored the home in **band 4**, tile 11, for 5 coins. It's idle there, and the outlook became "no home gets to eat".

**At a tile's edge, on a scaled display.** Start Chromium with `--force-device-scale-factor=2`, and a page of 1440×813. In a fresh First Harvest, put the mouse at (683.5, 415), which is the westmost screen pixel of band 3, tile 9. The card reads "In band 3, tile 9", and the outlook is "With this farm, you finish on turn 14", which is gold. Click.

It moored the farm in **tile 8**, and the outlook became "you finish on turn 17", which is silver. The strip where this happens is less than a pixel wide. It was seen on 5 of that band's 11 edges at 200%, on 4 at 125%, on 6 with the browser zoomed to 125%, and on none at 100%. It happens in the view of a later turn too.

**The right answer.** The district is moored on the tile that the card and the outlook describe at the moment of the click. README.md says "Point at a tile to see who it would meet, when, and how the game would end. The wheel scrolls a long forecast. Click to moor it". Undo takes it back, if the player notices.

### Bug 2: after the browser's graphics are reset, the bands vanish and the districts smear

A browser does this by itself, as when a graphics driver restarts.

**Input.** Use Chromium with an accelerated canvas. Without a GPU, the flags `--use-gl=angle --use-angle=swiftshader --enable-unsafe-swiftshader --ignore-gpu-blocklist --enable-gpu --enable-gpu-rasterization` give one. In a fresh First Harvest, moor a farm in band 3, tile 9. Send the DevTools command `Browser.crashGpuProcess`, and wait a few seconds, until the board has had `contextlost` and `contextrestored`. Press `n` twice.

**The right answer.** The picture of turn 2, as a reload draws it: five bands, the storm, and six districts, each drawn once.

**What it did.** The bands were gone, the storm was a flat red oval, and the pictures in the tray and on the card were blank. Districts stayed wherever they had been drawn, so the one farm showed as a row of farms, and the far dock as four or more docks in two bands. The page said nothing of it. The save is unharmed, and a reload mends the picture.

### The last review's bug needs no win

**Input.** In a fresh Heavy Weather, moor a farm in band 2, tile 7, and a home in band 3, tile 5. Move the mouse off the board, and press Escape. Press `]` once, and then Left, Up, Left and Enter, which picks the farm. Tab to **Salvage**, and press Enter twice.

**The right answer.** Only the farm goes, since the home was never picked.

**What it did.** Both went, which left an empty sky. With the farm gone, the view of turn 1 has the home thrown onto the farm's tile. The card passed to the home, and Salvage kept the focus.

### For the owner to decide

These aren't counted as bugs, but could hurt a player.

- **A district that's picked with the keys isn't followed.** After `n` or `]`, the card and its buttons belong to whatever has slid onto that tile. The card does say so. One that's picked with the mouse is followed.
- **Today's sky doesn't tell a screen reader where the storm is,** or what's in store. A later turn's does. README.md names screen readers as untried.
- **With high contrast on** (forced colors, in a light theme), the timeline's track, stars and medal bars can't be seen, and nor can the Sound button.
- **Some keyboards lose some shortcuts.** `]` did nothing when typed with Option or Ctrl+Alt, as German and French layouts need, and nor did the N key in a Russian layout. The buttons and the slider do the same jobs.
- **Large text overflows a phone.** With a 24-pixel font at a width of 360, the page is 461 wide, so the board's east end is off the screen.
