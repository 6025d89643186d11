# Reviews

## 2027-01-08, at 917de94

Two bugs, both in the notebook's list. Each was seen in the built page in Chromium. A phone here is Chromium's touch emulation.

### 1. A message that's dropped on its teller's words can get another teller

**Input.** Open night 4 at 390 by 800, and read every light. Draw Birch to Acorn, Birch to Cedar, Cedar to Dipper, Dipper to Elk and Elk to Grouse. In the list, rest a finger on Fern's row, drag it onto the word GLOWING in the first line of Grouse's message, and let go. Check the tree.

**Right answer.** Grouse told Fern, and the night is solved with 3 stars. The help says "In the list, drag a message onto the one that it came from", and README.md says "An arrow has the same result in the list as on the map". Dragging from Grouse to Fern on the map draws that arrow, and so does a drop on HAUNTED, a line lower in the same message.

**What it did.** It drew Elk to Fern, with no warning but a line above Grouse's row during the drag. The check said "Not quite: 1 arrow is wrong." and took a star. If Grouse to Fern is already drawn, the same drop replaces it with Elk to Fern.

It also refuses true arrows, naming a tent that she didn't aim at, and it happens with a mouse too. In each of these, the night's other true arrows are drawn, and the drop is on the first line of the teller's words.

| Night | Window | Drop | What it did |
|-|-|-|-|
| 2 | 320 by 568, finger | Birch on Cedar | drew Acorn to Birch |
| 4 | 390 by 800, finger | Grouse on Elk | "A ridge stands between Dipper and Grouse." |
| 36 | 1280 by 800, mouse | Acorn on Birch | "A ridge stands between Dipper and Acorn." |

### 2. Filling a place opens every folded branch, and her next keys can change another tent's words

**Input.** Open night 32 at 1280 by 800, and read every light. Draw Fern to Elk and Ivy, Elk to Cedar and Dipper, Dipper to Acorn, Acorn to Birch, and Ivy to Grouse and Heron. Copy Fern into Elk's row, which gives OUR QUIET DRIVER PARKED BOTH VANS. Fold Elk's branch. Put the focus on Ivy's place 1, and press O, Tab, Q, Tab, D.

**Right answer.** Ivy's first three places hold OUR QUIET DRIVER, and Elk's words are as they were. That's what the same keys do when nothing is folded. She drew no arrow, so the branch should stay folded and the focus should stay in Ivy's row.

**What it did.** At the O, Elk's branch opened, Ivy's row jumped down by four rows, and the focus left it. Tab then went to Elk's "Copy from", and on to Elk's places. Ivy was left with only OUR, and the D changed Elk's place 1 from OUR to "dropped".

"Copy from" does the same. With Elk's branch folded, copying Heron into Ivy's row opens the branch and takes the focus from the control. At 390 by 800, the row moves down by 178 pixels, which puts nearly half of it out of sight.

### What else was tried, and was right

- **The puzzles.** A separate solver, with its own lines of sight, found just the true answer on each of the 36 nights. It allowed misted words that no light shows.
- **Whole nights.** All 36 were solved on the map by finger at 320 by 568, from saves with the lights read. Choosing a teller moved no row, and "behind a ridge" agreed with the solver. Night 25's lights were read by N alone.
- **Copying and paying.** 900 random steps of copying, checking, asking for a hint and reloading, on five nights of mist, agreed with a separate record of words, arrows and stars. The menu was also tried by keys and by a double click, and across nights with the same misted tent.
- **Two tabs.** One started a night over while the other's menu was open. One made 80 copies while the other read lights, and no copy was lost.
- **Saves.** One that's cut short, or has night 37 or no stars, brings the notice. One that's edited to have a circle or an absent tent still opens. With storage full, the page says that it couldn't save.
- **Limits.** No night took more than 0.2 seconds to open. A verdict and a hint together leave "Check my tree" in sight at 568 by 280 and 320 by 568.

None of the gaps that README.md names hurt a player when tried, apart from the drags in bug 1, so there's nothing else for the owner to decide. No real phone, screen reader or other browser was tried, and nobody listened to the sound.

## 2027-01-08, a second review, at 58f1352

Three more bugs, all in the notebook's list. The two above are still open. Each was seen in the built page in Chromium, and a phone is again its touch emulation.

### 3. A tap on the blank end of a row rubs out its arrow

**Input.** Open night 1 at 390 by 800 with a touch screen, and read every light. On the map, draw Cedar to Dipper, and Dipper to Acorn and Birch. In the list, tap Acorn's row once, about 20 pixels from its right edge. That spot is bare paper, and no eraser shows anywhere.

**Right answer.** Acorn is chosen, as by a tap anywhere else on its row, and the tree stays as it is. She pressed no button that she could see.

**What it did.** It rubbed out Dipper to Acorn, and chose nothing. The foot went from "3 of 3 arrows" to "2 of 3 arrows" and the rows changed places, with no message and no undo. That put Dipper's row under her finger, so trying the tap again a second later rubbed out Cedar to Dipper too.

On night 4, taps from 5 to 35 pixels from a row's right edge all did it, at 320 by 568, 390 by 800, 800 by 390 and 1024 by 768. So did one on Cedar's misted row on night 25. A page test shows it as well, by `finger_down` at 15 pixels from the right of `row("acorn")`, and then `finger_up`.

### 4. A screen reader is given a message with its dropped word put back

**Input.** On night 1, read every light, and draw Dipper to Birch, or just choose Dipper. Look at the names of the list's rows in Chromium's accessibility tree. The arrow keys go from row to row, and a row's name is what a screen reader is given for it.

**Right answer.** Birch says DAMP MICE FOUND PIRATE TOAST, and its row shows a struck-out TWO before that. Its name should leave TWO out, or say that it's gone. README.md gives a struck-out word no "dull" or "wild", but it has the marks read to a screen reader, and nothing there lets a tent be misquoted.

**What it did.** Birch's row is named "Birch TWO DAMP MICE FOUND PIRATE TOAST". With Dipper chosen, Dipper's is "Dipper TWO DAMP MICE FOUND PIRATE TOAST", so the two seem to be exact copies, and nothing says which way the message went. With no arrow drawn and no tent chosen, Birch's name is right. With the true arrows drawn and no place filled, 47 rows on 30 of the 36 nights are named with a word that their tent never sent.

The tree does have a deletion inside the row, which a screen reader may announce if she reads through the row's contents. No real one was tried.

### 5. A second finger drops the row that the first is still holding

**Input.** Open night 4 at 390 by 800 with a touch screen, read every light, and draw the true arrows, as in bug 1, with Grouse to Fern. Rest a finger on Fern's name until the row lifts, and slide it 10 pixels to the right. Keeping it down, touch Elk's name with another finger, and lift that one. Then let go of Fern on its own row, and check the tree.

**Right answer.** Fern was never dragged onto another row, so no arrow changes, and the night is solved.

**What it did.** As the second finger lifted, Elk to Fern replaced Grouse to Fern. The foot still said "6 of 6 arrows", and the check said "Not quite: 1 arrow is wrong." This one should be rare: a second finger on Elk's words, and not its name, did no harm.

### For the owner to decide

- **Should N work inside a word that she's typing?** README.md says that N is the page's key in a place too, and that no word begins with it. But it's also lost from the middle of a word. On night 36, typing ANCIENT in Ivy's place 1 chooses ALL. Every other word on offer in one misted row of each night of mist was typed, and came out right.
- **Should a drag on the map end on a tent that's out of view?** On night 1 at 568 by 280, Dipper's pin is scrolled just behind the notebook's foot. Dragging from Cedar and letting go on the foot, over that pin, draws Cedar to Dipper. The list ignores a drop on the foot.

### What else was tried, and was right

- **Hints.** All 36 nights were finished from a random tree by following hints alone. All 512 hints were true, and each night's ending named the right tent and words.
- **Drags that should do nothing.** A row that's lifted and put back, or dropped on the valley, the map, the top bar or the foot, changes no arrow. Nor does Escape, a cancelled touch, or turning the phone during a drag.
- **Long lists.** On all 36 nights, in four sizes of window, no row went missing as the notebook scrolled. On nights 24 and 36, a drag scrolls the list to a teller that's out of view.
- **Doing it twice.** A double click or a double tap on Check, an eraser, a tent or "Start tonight over" acts once.
- **Keys.** Alt, Shift and an arrow can't move a row across a ridge. ? still works after the button with the focus has gone or been turned off.
- **The valley.** A light can be pinched and swept into the ring, and keeps its letters through turning the phone and a reload. With the divider at either end, "Check my tree" stays in sight in four sizes of window.
- **No storage.** With storage blocked, and with it full, night 1 can be read and solved, and the page says that it couldn't save.

No real phone, screen reader or other browser was tried, and nobody listened to the sound.
