# Flashlights Across the Valley

After lights out, campers pass a rumor from tent to tent in Morse code, and it gets wilder on the way. Sweep your binoculars over the valley, read the lights, and trace the rumor back to the tent that started it. There are 36 nights. The first 24 grow from 4 tents to 12, and on the last twelve, mist hides a light or two. Your notes are kept in the browser.

The page is HTML and SVG, written in Stet. Stet's pages are experimental, and this one has been tried only in Chromium.

    stet run --watch    # serves it on port 8080, and needs Node 22.15 or later
    stet test --scripts # the page tests need Chromium
    stet prove
    stet release        # writes the site to site/dist

## The owner's rules

**She pays only once.** Until she starts a night over, she never pays twice for the same hint or the same tree.

- A hint stays on the page until it's used, and Hint is off meanwhile. "A told B" is used when that arrow is drawn, "A didn't tell B" when that arrow is gone, and a hint about a word when she chooses that word. "Your tree looks right" goes when an arrow or a word changes.
- A used hint doesn't come back by itself. If Hint gives a sentence that she has already had on this night, it's free.
- Checking a tree that she has already checked on this night gives the same verdict, free. The same arrows and words make the same tree, in whatever order they were put in.
- What she has paid for outlasts a reload and a visit to another night. Starting over forgets it, for that night alone. In a save from before these rules, a hint or a verdict that's showing counts as paid for.

**An arrow has the same result in the list as on the map.** A drop anywhere on another tent's row, from edge to edge, means that this tent told the dragged one. Dropping a row on one that's under it in the tree turns the arrow round, or is refused in the map's words.

- There's no dropping between rows. A drop on the dragged row itself, or on no row, changes nothing. Alt, Shift and an arrow move a row by keyboard.
- During a drag, only the row that would take the drop is outlined.

**No touch or key changes an arrow or a word that she didn't aim at.**

- Only the finger that lifted a row can aim or drop it.
- An eraser acts only if it was showing before her finger came down. Otherwise the tap chooses the row. It shows on a row that she has tapped, and works by finger, mouse and keyboard. Once it's used, the focus goes to the list, and never to another tent's eraser.
- Choosing a word, emptying a place and copying open no folded branch, and leave the focus on the control that she used. A new arrow never leaves its tent hidden in a folded branch.

Four limits stay. N is the page's key even in the middle of a word that she's typing in a place, so ANCIENT can't be typed in full. And a drag on the map that ends over a pin joins it, even where the notebook's foot covers that pin. A quick double tap on a row's bare end rubs out its arrow, since the eraser shows by the second tap. A drop near a row's edge isn't announced to a screen reader.

**The buttons are always in sight.** The stars, Hint and "Check my tree" show without scrolling. On a phone held sideways, the notebook lies beside the valley.

**Nothing is a matter of taste.** Wherever the notebook marks a word as different, it labels that word "dull" or "wild", in text that a screen reader reads too. Words that aren't marked have no label, so that the starter isn't given away at a glance. Struck-out words have none either.

**A screen reader can tell the words that a tent sent from those that are struck out.** In a row's name, each struck-out word is followed by "struck out", which isn't drawn.

**A save that can't be read isn't passed over.** The page says that her notes couldn't be read and that the nights start afresh, until she dismisses the notice, even after a reload. A save that can be read is believed, even if it was edited by hand.

**Mist hides a light from her alone.** Nights 25 to 30 have one misted tent, and nights 31 to 36 have two. Each of these nights has a new six-word story, and its true relays clear the rock by a visible gap. The starter is misted on four to eight of them, but not on night 25.

- A misted tent sees, hears and tells like any other. It shows as misted in the valley, on the map and to a screen reader, and can be chosen and joined from the start. In the ring it gives no letters or beeps, and the page says why. N, "Next light" and the count of lights pass it over, and the notebook never quotes it. The mist lifts when the night is solved.
- Its row has six places. Each offers the words in that place in the lights that she has read, alphabetically and unlabeled, and then "dropped". Choosing is free. The row is compared and marked, by her words, only while all six are filled. Guesses are saved, fixed and forgotten as arrows are.
- Checking needs every readable light, every arrow and every place, and the verdict counts wrong places as words.
- Hints deal with arrows first, and "A didn't tell B" gives no reason if either is misted. Then they give the first wrong or empty place, taking tents alphabetically.
- Every night has exactly one answer, arrows and misted words together, even allowing for words that no light shows. Each word of it can be read in some light.
- Until a night is solved, nothing that the page shows, says or sounds depends on a misted tent's true words, except a hint or a verdict that she asked for.

**A misted row can start from a copy.** Its "Copy from" lists the night's other tents alphabetically, whatever the ridges and the arrows. Choosing one fills all six places with that tent's words, and a dropped word becomes "dropped" in its own place.

- A copy has the same result as putting those six words in by hand, and changes no other row's words, no arrow and no star. If the places already hold those words, a verdict or a hint stays.
- It copies once and leaves no link, and it goes with the places once the night is solved.
- It works by mouse, finger and keyboard, tells a screen reader whose row it fills, and fits inside the row on the smallest phone.

**The list can be used without the map.** While a tent is chosen, each row that it can't see says "behind a ridge", and choosing moves no row. Only the latest refusal shows. The arrow that folds a branch is level with its tent's name.

**The pace is remembered.** Its buttons keep clear of the moon, and "It was me!" keeps clear of the tents' names.

## How to play

1. **Read the lights.** Choose a tent, or zoom and drag until its light is in the ring. Hold it there, and its blinks become letters. N turns to the next unread light.
2. **Draw who told whom.** Choosing a tent in the notebook lights up the ground that it can see, and marks each word that differs from its version as dull or wild. On the map, drag from a teller to a listener, or choose one and then the other. In the list, drag a message onto the one that it came from.
3. **See through the mist,** from night 25 on. Work out a misted tent's words from the tents round it, and choose them in its row. "Copy from" starts you off with another tent's words.
4. **Check your tree.** A new wrong tree or a new hint costs one of three stars, but never the last.

The lights blink quickly. They can be slowed, and they only flicker gently on a device that asks for reduced motion.

## The rules that it keeps

From the brief:

- A message passes only between tents with a clear line of sight.
- Each relay changes at most one word, and later copies inherit that change exactly.
- Every tent repeats its message, so looking away never loses a clue for good.

Decided here:

- Sight is judged in the picture. A line between two lights is blocked if it touches a rocky crag. Hills and trees block nothing.
- "Exactly" means that a word which was swapped or dropped is never changed again.
- A swap always trades a dull word for a wild one. Otherwise nothing would show which way it went.
- Each night has exactly one answer. So none has two versions in which a drop and a swap would read as one swap, as TWO MICE and GIANT MICE would after TWO DAMP MICE.
- Mist goes only on a tent that two others must have heard from, each of which changed a different word. One of those two may be a misted tent that she has already worked out.
- "Copy from" gives only words that the notebook already has. A light that she hasn't read to its end is listed, but can't be chosen, and says why. So is the other misted tent until its six places are filled, and then it gives her words for it, never its true ones.
- Once the mist lifts, that tent counts as read, and its row shows its words in place of the six places.
- N and ? work in a place too, so N doesn't jump to a word there. No word of the new stories begins with it. They work on "Copy from" as well, but not while its menu is open.

## What's proved

The proofs are about the rules in site/src/rules, and don't depend on which 36 nights were chosen. They stop short of the page. It's only tested that the page draws what the rules say, that a click, a key or a drag makes the move that she meant and no other, and that her notes outlast a reload. A save that was edited by hand is believed, so it can break the rules for verdicts and stars.

**Sight.** Two tents can see each other just when the line between them touches no crag. Every relay is between two such tents, and is recorded under the one that told it.

**Relays.** A listener's words differ from its teller's in at most one place, and every copy that descends from it has the same change. A message is spelled as just its words, in order, without those that were dropped.

**One answer.** Given every tent's words, the true tree fits the notebook's marks and the lines of sight, and no other tree does, whatever she thinks of the words. A word is marked just when it differs from the version that it's compared with, and is rightly labeled dull or wild. Someone who can tell dull words from wild ones gets the same answer without the marks, and needn't know where a word was dropped. That no word is both dull and wild is only tested.

**One answer in mist.** The truth fits the lights and the lines of sight, and no other tree or misted words do, even with words that no light shows. Each misted word is in the same place in some light. This assumes that she knows which words are wild and where one was dropped, as the marks show. That she can manage without knowing where is only tested, by a slow search of each night of mist.

Those four hold for a night because each relay, and then the whole night, is checked as it's made, and thrown away if it fails. That a night is ever found is only tested.

**Mist hides every word.** The crags, the tents and the quoted rumor that the page is given don't depend on a misted tent's words. That the page learns those words in no other way isn't proved. It rests on game.stet, which gives out nothing else of the truth but a hint or a verdict that's showing, and a solved night's answer.

**Her guess.** A place offers just the words that the lights have there, and "dropped". Her words can be compared just when all six places are filled. Guessing moves no arrow, and drawing changes no word. It's only tested that unread lights are left out, and that the words are in alphabetical order.

**Copying.** Until the night is solved, a copy puts each word in its own place. It changes no other row's words, no arrow, no star and no other night, and if the places already hold those words, it changes nothing. It's only tested that a copy is in every other way the same as putting the words in by hand, that the words are the chosen tent's, and that she can't copy an unread light or an unfilled row.

**Looking away.** Whenever she starts watching a light that isn't misted, one repeat of it leaves that tent read. It counts as read just when its whole message is written down. She gets only the letters that end while she's watching, even if she missed their first blinks. No move loses a letter from any night, except starting over. That clears its own night and no other, and the page never does it without a yes.

**The verdict.** A night is solved only by checking the right tree, with the right word in every misted place, and such a tree is never turned down. After that, its tree and its stars stay as they are, unless she starts over. It's only tested that the page checks against tonight's rumor.

**Paying once.** A wrong tree or a hint costs one star the first time, but never the last star, and no other move costs any. It's then free until she starts that night over, in whatever order the arrows and words were put in. A hint goes just when it's used, and only asking brings one. It's only tested that a hint is true, that two different hints never have the same sentence, and that an older save's hint and verdict count as paid for.

## What's only tested

- That each of the 36 nights can be made and stays the same between builds, and that from the second on the words alone allow a wrong answer.
- That the nights of mist have new stories and the right number of misted tents and starters, and that their relays clear the rock by 25 of the valley's 1,600 units.
- That on every night, the marks and shadows on the page lead to the one answer, without a word being read, once any misted words are filled in.
- That a signal is correct Morse for its text, and that on night 2 each light in the valley blinks its own tent's signal, beat for beat.
- That on every night the valley and the map show just that night's crags and tents, each in its place, and that shadows fall on just the tents that are out of sight.
- That arrows can be drawn, but never across a ridge or in a circle, and that from four trees on night 1 and two on night 25, each arrow has the same result in the list as on the map.
- That on four nights, a row that's dropped on a random point of another, edges included, has the map's result too, by finger or by mouse. A drop on itself or on no row changes nothing, the outline keeps to the pointer as the list scrolls, and a second finger makes no difference.
- That a touch on the end of a row rubs out its arrow just when the eraser was showing, and that a key pressed afterward rubs out no other.
- That on three nights of mist, whichever branch is folded, changing a row's words opens none and moves no focus.
- That on five nights, whatever a row is compared with, its name gives just the words that its tent sent, apart from those that it says are struck out. No real screen reader has been tried.
- What hints say, the count of wrong arrows and words, saving, the pace, and the notice of a save that can't be read.
- That a misted tent shows as misted, gives no letters and is passed over, and that the mist lifts.
- That "Copy from" lists the other tents, works by mouse, finger and keyboard without choosing or dragging its row, and fits that row on the smallest phone, even at the foot of the deepest tree.
- That on nights 1 and 25, in four shapes of window, the arrows that fold branches are level with their names.
- That on nights 1, 14 and 36, in five shapes of window, choosing a tent marks the rows behind a ridge and moves none.
- That whenever the ring shows, the outermost lights can be swept into it, in four shapes of window.
- That the stars and the buttons are in the window, and the moon is clear of the valley's buttons, at about a hundred sizes from 568 by 280 or 320 by 568 upward.
- That on every night, in three sizes of window, "It was me!" covers no name.
- That wherever Tab stops, the focus can be seen, and N and ? work.
- The page itself: aiming, spelling, dragging, the keys, the marked differences and the phone layout. Nights 1, 2, 4, 24, 25 and 36 are played to their ends, the last both by finger and by keyboard alone. A test can tap a place, but has to type its word, since the list that opens is the browser's own.

That a word has only the letters A to Z is checked as it's made.

test/pixels.mjs reads screenshots, to see the focus, the outline during a drag and the glow of a lit flashlight. Other colors and the scenery were checked only by eye. A test turns the sound on, and one message's beeps were timed once and were right, but nobody has listened to them.

## The code

In site/src, rules/ has the rules and their proofs, with no vars or views. Start with rumor.stet, and then inquiry.stet and progress.stet. mist.stet decides whether a night of mist can be solved, and scene.stet what the page may know of it. The longer lemmas are in rules/proofs/. The state is in game.stet, binoculars.stet and pencil.stet, and valley/ and notebook/ draw the two halves of the page.

It uses Stet's look, zoomable, panes, tree_view, sortable's dragging, icons, dialog, menus, toasts, tooltips and shortcuts. tree_view's movable won't drop a row into its own branch, and takes a row's top and bottom as the gaps beside it. So it lifts a row, scrolls the list and hears the keys, but family_tree.stet decides where a drag lands, going by the class that movable gives a held row and the pointer that it captures. Only a toast with a button can be taken back, so a refusal has one, which style.css hides. "Copy from" is a menu, since the browser's select would copy the first tent as soon as an arrow key reached it. Four parts that might fit were left. menus' Select is for options with markup and combobox for picking by typing, where a place has a few plain words, and the browser's own select suits a finger. diff_view draws a pair of documents, where the notebook marks single words inside a tree's rows. tabs would hide the valley or the notebook on a phone, and the two are used together. The notice of lost notes is the look's alert and not a toast, which would cover a hint or the map for as long as it stayed.
