# Flashlights Across the Valley

After lights out, campers pass a rumor from tent to tent in Morse code, and it gets wilder on the way. Sweep your binoculars over the valley, read the lights, and trace the rumor back to the tent that started it. There are 24 nights, which grow from 4 tents to 12, and your notes are kept in the browser.

The page is HTML and SVG, written in Stet. Stet's pages are experimental, and this one has been tried only in Chromium.

    stet run --watch    # serves it on port 8080, and needs Node 22.15 or later
    stet test           # the page tests need Chromium
    stet prove
    stet release        # writes the site to site/dist

## How to play

1. **Read the lights.** Choose a tent, or zoom and drag until its light is in the ring. Hold it there, and its blinks become letters. N turns to the next unread light.
2. **Draw who told whom.** Choosing a tent in the notebook lights up the ground that it can see, and marks how the other versions differ from its own. On the map, drag from a teller to a listener, or choose one and then the other. In the list, drag a message onto the one that it came from.
3. **Check your tree.** A wrong tree or a hint costs one of three stars, but never the last.

The lights blink quickly. They can be slowed, and they only flicker gently on a device that asks for reduced motion.

## The rules that it keeps

From the brief:

- A message passes only between tents with a clear line of sight.
- Each relay changes at most one word, and later copies inherit that change exactly.
- Every tent repeats its message, so looking away never loses a clue for good.

Decided here:

- Sight is judged in the picture. A line between two lights is blocked if it touches a rocky crag. Hills and trees block nothing.
- "Exactly" means that a word which was swapped or dropped is never changed again.
- A swap always trades a dull word for a wild one. Otherwise nothing would show which way it went.
- Each night has exactly one answer.

## What's proved

These hold for any rumor that the code can build, and not only for the 24 nights.

- No beam between a teller and a listener goes through the inside of a crag. If one tent can see another, that one can see it too.
- A listener's words differ from its teller's in at most one place, and every copy that descends from it has the same change.
- Whenever you start watching a light, each letter of its signal comes round within one repeat. Writing a letter down loses no other.
- Only the true tree fits the words and the lines of sight, given that you can tell the dull words from the wild ones. That part rests on the choice of words in stories.stet.
- The function that judges a tree accepts the true one, and no other.

## What's only tested

- That a beam is blocked only if it really meets rock.
- That each of the 24 nights can be made, and that from the second on the words alone allow a wrong answer.
- That the blinks are correct Morse, and that a tent's words are what it blinks.
- That the player's arrows never form a circle.
- Hints, the count of wrong arrows, stars and saving.
- The page itself: aiming, spelling, dragging, the keys, the marked differences, the ending and the phone layout.

The scenery was checked only by eye. A test turns the sound on, but nobody has listened to it.

## The code

In site/src, rules/ has the rules and their proofs, with no vars or views. Start with rumor.stet. The state is in game.stet, binoculars.stet and pencil.stet, and valley/ and notebook/ draw the two halves of the page.

It uses Stet's look, zoomable, panes, tree_view, sortable's dragging, icons, dialog, toasts, tooltips and shortcuts. Two parts that might fit were left. diff_view draws a pair of documents, where the notebook marks single words inside a tree's rows. tabs would hide the valley or the notebook on a phone, and the two are used together.
