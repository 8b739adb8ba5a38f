# Reviews

## 2027-01-08, of 2aff29a

One bug was found. Bands and tiles count from 1, as on the page.

### What was tried

The built page was driven in Chromium by mouse, touch and keys, at sizes from 320×568 to 1920×1000.

- Random sessions on all seven charters, of aiming, mooring, turning, salvaging, hoisting, undoing and looking ahead. After each step, the sky, figures, forecast, star marks, outlook and save were compared with a separate model of the rules. In some 9,000 steps they differed only where a press on the card did nothing. Each of those that was traced had hit a stack of toasts, and with the toasts hidden, 1,620 steps all agreed.
- Sails on a raft of eleven, on one that crosses the edge and has no room, and on rafts that face each other.
- A town of 42 districts on turn 30, played to its end. An aim took about 50 ms.
- Double clicks and taps on buttons that give way to others, keys while a question is open, and a reload during the winning turn.
- Two tabs running at once, a tab from before sails, full storage, and saves that were cut short or had a refused move.

It wasn't tried in another browser, on a real phone or with a screen reader.

### Bug: from the keyboard, Turn door and Salvage can pass to a district that wasn't picked

This happens in the view of a turn after the win, when the move changes the winning turn.

**Input.** In a fresh First Harvest, moor a farm in band 3, tile 9, door north. Move the mouse off the board, and press Escape. Press `n` 6 times, and `]` 10 times. Press Left, Up, Left, Left and Enter, which picks the home that's shown in band 2, tile 5, and is in tile 1 today. Tab to **Turn door**, and press Enter. Then press Enter again to turn it back.

**The right answer.** The picked home's door turns north, and then south again, and the outlook goes back to "you finish on turn 14". README.md says that a district that's picked in the view is the one that's turned or salvaged. That's what happens if the home is picked with the mouse.

**What it did.** After the first press, the card still read "Home", "In band 2, tile 5, door south", as if nothing had happened. But it was now the card of the other home, in today's tile 3, and Turn door kept the focus. The second press turned that other home. Both doors ended up north, 2 coins were spent, and the outlook was "time runs out at 3 stars".

**Salvage does the same.** With that farm on turn 0, press `]` 15 times, and then Left, Up, Left and Enter, to pick the dock. Tab to **Salvage**, and press Enter twice. Only the dock should go, as it does when it's picked with the mouse. The home in today's tile 9 was salvaged too.

Undo takes back either.

### For the owner to decide

README.md names each of these gaps. They aren't counted as bugs, but could hurt a player.

- **There's no Redo, and a held `z` repeats.** Holding it on turn 13 of First Harvest undid the whole game without asking, and saved that. Start over asks before it does the same.
- **A tab from before sails can overwrite newer play.** With one open, hoist a sail in a new tab. The old tab says "this is a fresh start", but goes on showing the game from before the sail. One turn there replaces the save, and the new tab loses its sail without a word. The text is kept under `sliding-clouds.unread`, but the page has no way to bring it back. Today's build also says "a fresh start", and keeps its game and medals, if the save is damaged while it's open.
- **A save with a refused move is cut short without a word.** One with ten turns, and a refused move after the first, opened on turn 1, and the next move replaced it. Only a damaged save or a change to the rules could cause that.
- **Sharing can cost a medal.** In First Harvest, with the farm above, a second observatory in band 1, tile 10, on turn 9 puts off the win from turn 14 (gold) to turn 17 (silver). The outlook does foretell it.
