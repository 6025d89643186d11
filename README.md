# Flashlights Across the Valley

This is a puzzle game in a web page. After lights out, campers pass a rumor from tent to tent in Morse code, and it gets wilder on the way. You read their lights through binoculars, draw who told whom, and find the tent that started it. There are 36 nights. The first 24 grow from 4 tents to 12, and on the rest, mist hides a light or two.

## How to run it

You need Stet, and Node 22.15 or later. The page is HTML and SVG. Stet's pages are experimental, and this one has been tried only in Chromium.

    stet run --watch    # serves the game at http://127.0.0.1:8080
    stet test --scripts # runs the tests, which need Chromium
    stet prove          # checks the proofs
    stet release        # writes the site to site/dist

## How to solve night 1

1. Press N to turn your binoculars to a light, and wait until the page says "In your notebook". Do that four times. The notebook's list now has these messages.

       Acorn   TWO DAMP TROLLS FOUND PIRATE TOAST
       Birch   DAMP MICE FOUND PIRATE TOAST
       Cedar   TWO DAMP MICE FOUND OUR TOAST
       Dipper  TWO DAMP MICE FOUND PIRATE TOAST

2. Choose Cedar on the notebook's map. The list marks PIRATE as "wild" wherever Cedar has OUR. Words only get wilder, so Cedar started the rumor.
3. Acorn and Birch say "behind a ridge", so Cedar can only have told Dipper. Choose Dipper on the map to draw that arrow.
4. Acorn swapped one of Dipper's words, and Birch dropped another. On the map, drag from Dipper to Acorn, and from Dipper to Birch.
5. Press "Check my tree". The page says that Cedar started it, and you keep all three stars.

## The rules

### How a rumor travels

- A message passes only between tents with a clear line of sight. A line is blocked if it touches a rocky crag in the picture, and hills and trees block nothing.
- Each relay drops or swaps at most one word. A swap trades a dull word for a wild one, and later copies inherit a change and never change that word again.
- Every night has exactly one answer. So on no night do a drop and a swap read as one swap, as TWO MICE and GIANT MICE would after TWO DAMP MICE.

### Reading and comparing

- Choose a tent in the valley, or zoom and drag, to hold its light in the ring and spell it out. Every tent repeats its message, so looking away loses nothing for good.
- You can slow the lights, and the pace is remembered. They only flicker gently on a device that asks for reduced motion.
- N turns to the next unread light, and ? opens the help. Both work wherever the focus is, except in an open menu or dialog. That includes a misted row's places, so no word there begins with N.
- Choosing a tent in the notebook lights up the ground that it can see, and marks each word that differs from its version. Rows that it can't see say "behind a ridge", and no row moves.
- Each marked word is labeled "dull" or "wild", for a screen reader too. Other words have no label, but a screen reader hears "struck out" after one that the tent didn't send.

### Drawing arrows

- On the map, drag from a teller to its listener, or choose one and then the other. In the list, drop a row anywhere on its teller's row, or press Alt, Shift and an arrow key.
- An arrow has the same result in the list as on the map. Drawing one backward turns it round, and one that crosses a ridge or closes a circle is refused. Only the latest refusal shows.
- During a drag, only the row that would take the drop is outlined, and only the finger that lifted a row can aim or drop it. A drop on the row itself or on no row changes nothing, and there's no dropping between rows.
- A row's eraser shows once you tap or point at the row, and works by finger, mouse and keyboard. A touch rubs out the arrow only if the eraser was already showing, and otherwise chooses the row. Afterward the focus goes to the list, and never to another eraser.
- A new arrow never leaves its tent in a folded branch. Choosing a word, emptying a place and copying open no branch, and leave the focus where it was.
- No touch or key changes an arrow or a word that you didn't aim at, apart from the limits below.

### Checks, hints and stars

- To check a tree, you need every readable light, every arrow and every place of a misted row. The verdict counts the wrong arrows and words.
- A wrong tree or a hint costs one of three stars, but never the last. That hint or verdict is then free, in whatever order the tree's arrows and words went in, even after a reload or a visit to another night. Starting a night over forgets that night's payments alone.
- Hints deal with arrows first, and then give the first wrong or empty place, taking tents alphabetically. "A didn't tell B" gives no reason if either is misted.
- A hint stays, with Hint turned off, until you draw its arrow, remove the arrow that it denies or choose its word. "Your tree looks right" goes when an arrow or a word changes. A used hint doesn't come back by itself.

### Mist

- Nights 25 to 30 have one misted tent, and nights 31 to 36 have two. Each has a new six-word story, and its true relays clear the rock by a visible gap. The starter is misted on four to eight of them, but not on night 25.
- A misted tent sees, hears and tells like any other, and can be chosen and joined from the start. It shows as misted in the valley, on the map and to a screen reader. In the ring it gives no letters or beeps, and the page says why. N, "Next light" and the count of lights pass it over, and the notebook never quotes it.
- Mist goes only on a tent that two others must have heard from, each changing a different word. One of those may be a misted tent that you've already worked out. So each misted word shows in some light, and no other words fit, even ones that no light shows.
- A misted row has six places for its words. Each offers the words that you've read in that place, alphabetically and unlabeled, and then "dropped". Choosing is free, and guesses are saved, fixed and forgotten as arrows are. The row is compared, by your words, only while all six are filled.
- "Copy from" lists every other tent alphabetically, and fills the six places with one's words, "dropped" included, just as if you'd chosen them by hand. It leaves no link, and changes no other row, no arrow and no star. If the places already hold those words, a verdict or a hint stays.
- An unread light or an unfilled misted row is listed there, but can't be copied, and says why. A filled one gives your words, never its true ones.
- Until the night is solved, nothing that the page shows, says or sounds depends on a misted tent's true words, except a hint or a verdict that you asked for. Then the mist lifts, the tent counts as read, and its words replace the places and "Copy from".

### Saves

- Your notes are kept in the browser. A save that can be read is believed, even if it was edited by hand. In one from before payments were recorded, a hint or a verdict that's showing counts as paid for.
- If a save can't be read, the page says so, and that the nights start afresh. The notice stays until you dismiss it, even after a reload.

### The layout

- The stars, Hint and "Check my tree" show without scrolling. On a phone held sideways, the notebook lies beside the valley.
- "Copy from" works by mouse, finger and keyboard, tells a screen reader whose row it fills, and fits its row on the smallest phone.
- The arrow that folds a branch is level with its tent's name. The pace's buttons keep clear of the moon, and "It was me!" keeps clear of the tents' names.

### Limits that stay

- N is the page's key even in the middle of a word, so ANCIENT can't be typed in full in a place.
- A drag on the map that ends over a pin joins it, even where the notebook's foot covers that pin.
- A quick double tap on a row's bare end rubs out its arrow, since the eraser shows by the second tap.
- A drop near a row's edge isn't announced to a screen reader.

## What's proved, and what's only tested

The proofs cover the rules in site/src/rules, and don't depend on which 36 nights were chosen. A save that was edited by hand can break those for verdicts and stars.

- **Relays.** Each is along a line that touches no crag, changes at most one word and keeps earlier changes. A message is spelled as just its words, in order.
- **One answer.** Only the true tree fits, whether you go by the notebook's marks, which are right, or by telling dull words from wild ones. In mist, only the true tree and words fit, if you know which words are wild and where one was dropped, and each misted word is in some light.
- **Mist.** The crags, tents and quoted rumor that the page is given don't depend on a misted tent's words. A place offers just the words of the messages that it's given, and "dropped", and a row can be compared just when it's full. Guessing moves no arrow, and drawing changes no word. Until the night is solved, a copy puts each word in its place, and it changes no other row, arrow, star or night.
- **Reading.** One repeat of watching reads any light that isn't misted, whenever you start, and you get only the letters that end meanwhile. Only starting over loses a letter. That clears just its own night, and the page never does it without a yes.
- **The verdict.** Only checking the right tree and words solves a night, and they're never turned down. Its tree and stars then stay until you start over.
- **Paying.** A wrong tree or a hint costs one star, once, and never the last. No other move costs any. A hint goes just when it's used, and only asking brings one.

The first two hold because each relay, and then the whole night, is checked as it's made, and thrown away if it fails. That a word has only the letters A to Z is checked as it's made too.

Everything else is only tested, including these things.

- Each night can be made, stays the same between builds and has the mist that the rules give. No word is both dull and wild, and a night of mist has one answer even if you don't know where a word was dropped.
- The Morse is right, each hint is true and has its own sentence, and a verdict's counts are right.
- A place and "Copy from" are given only what you've read, in alphabetical order, and a copy is otherwise the same as choosing the words by hand.
- Notes outlast a reload, and older saves open with their payments.
- The page draws what the rules say, checks against tonight's rumor, and makes the move that a click, a key or a drag meant. That it learns a misted tent's words in no other way rests on game.stet.

Screenshots test the focus, a drag's outline and a light's glow. Other colors were checked only by eye. Nobody has tried a real screen reader or phone, or listened to the sound.

## The code

In site/src, rules/ has the rules and their proofs. Start with rumor.stet, and then read inquiry.stet and progress.stet. one_answer.stet and mist.stet show that a night can be solved, and scene.stet says what the page may know of it. The page's state is in game.stet, binoculars.stet and pencil.stet, and valley/ and notebook/ draw its two halves. The page tests share their steps in playing.tests, and read the page back through showing.tests.
