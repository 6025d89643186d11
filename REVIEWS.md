# Reviews

## 2027-01-08, at 917de94

Two bugs, both in the notebook's list. Each was seen in the built page in Chromium. A phone here is Chromium's touch emulation.

### 1. A message that's dropped on its teller's words can get another teller

**Input.** Open night 4 at 390 by 800, and read every light. Draw Birch to Acorn, Birch to Cedar, Cedar to Dipper, Dipper to Elk and Elk to Grouse. In the list, rest a finger on Fern's row, drag it onto the word GLOWING in the first line of Grouse's message, and let go. Check the tree.

**Right answer.** Grouse told Fern, and the night is solved with 3 stars. The help says "In the list, drag a message onto the one that it came from", and README.md says "An arrow has the same result in the list as on the map". Dragging from Grouse to Fern on the map draws that arrow, and so does a drop on HAUNTED, a line lower in the same message.

**What it did.** It drew Elk to Fern, with no warning but a line above Grouse's row during the drag. The check said "Not quite: 1 arrow is wrong." and took a star. If Grouse to Fern is already drawn, the same drop replaces it with Elk to Fern.

It also refuses true arrows, naming a tent that she didn't aim at, and it happens with a mouse too. In each of these, the night's other true arrows are drawn, and the drop is on the first line of the teller's words.

| Night | Window | Drop | What it did |
|-|-|-|-|
| 2 | 320 by 568, finger | Birch on Cedar | drew Acorn to Birch |
| 4 | 390 by 800, finger | Grouse on Elk | "A ridge stands between Dipper and Grouse." |
| 36 | 1280 by 800, mouse | Acorn on Birch | "A ridge stands between Dipper and Acorn." |

### 2. Filling a place opens every folded branch, and her next keys can change another tent's words

**Input.** Open night 32 at 1280 by 800, and read every light. Draw Fern to Elk and Ivy, Elk to Cedar and Dipper, Dipper to Acorn, Acorn to Birch, and Ivy to Grouse and Heron. Copy Fern into Elk's row, which gives OUR QUIET DRIVER PARKED BOTH VANS. Fold Elk's branch. Put the focus on Ivy's place 1, and press O, Tab, Q, Tab, D.

**Right answer.** Ivy's first three places hold OUR QUIET DRIVER, and Elk's words are as they were. That's what the same keys do when nothing is folded. She drew no arrow, so the branch should stay folded and the focus should stay in Ivy's row.

**What it did.** At the O, Elk's branch opened, Ivy's row jumped down by four rows, and the focus left it. Tab then went to Elk's "Copy from", and on to Elk's places. Ivy was left with only OUR, and the D changed Elk's place 1 from OUR to "dropped".

"Copy from" does the same. With Elk's branch folded, copying Heron into Ivy's row opens the branch and takes the focus from the control. At 390 by 800, the row moves down by 178 pixels, which puts nearly half of it out of sight.

### What else was tried, and was right

- **The puzzles.** A separate solver, with its own lines of sight, found just the true answer on each of the 36 nights. It allowed misted words that no light shows.
- **Whole nights.** All 36 were solved on the map by finger at 320 by 568, from saves with the lights read. Choosing a teller moved no row, and "behind a ridge" agreed with the solver. Night 25's lights were read by N alone.
- **Copying and paying.** 900 random steps of copying, checking, asking for a hint and reloading, on five nights of mist, agreed with a separate record of words, arrows and stars. The menu was also tried by keys and by a double click, and across nights with the same misted tent.
- **Two tabs.** One started a night over while the other's menu was open. One made 80 copies while the other read lights, and no copy was lost.
- **Saves.** One that's cut short, or has night 37 or no stars, brings the notice. One that's edited to have a circle or an absent tent still opens. With storage full, the page says that it couldn't save.
- **Limits.** No night took more than 0.2 seconds to open. A verdict and a hint together leave "Check my tree" in sight at 568 by 280 and 320 by 568.

None of the gaps that README.md names hurt a player when tried, apart from the drags in bug 1, so there's nothing else for the owner to decide. No real phone, screen reader or other browser was tried, and nobody listened to the sound.
