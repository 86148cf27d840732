# Reviews

## 2027-01-08, of 69fe932

Two bugs, both in the layout of small, wide screens. None was found in the rules or the saves.

### What was tried

All of it was on the built page, in Chromium. Phones and fingers were emulated.

- 26 random games on the five floors, by drags and clicks, with Undo, reloads, Puzzles, playing by
  eye, looking back and Play from here mixed in. At 1,944 moments, the marks and figures that were
  drawn, fallen ones too, the scores, the headline, the dangers and the falls all matched a separate
  model of README.md's rules. So did each save, and each finished game's "Missed" and "Allowed"
  marks. Two games were draws. None was a blockade.
- All six puzzles by their hints, the 19-piece ambush, and the 117-turn game's marks (0.3 s).
  Unblinking chose within a second in five positions.
- Undo, Back and Puzzles while the page holds the pillar. Shortcuts inside the Drop dialog, a dialog
  opened in the middle of a drag, and a drag let go off the board.
- Two tabs, a save cut short, one with an illegal move, and full storage, which the page reports.
- Eleven sizes of screen.

A number in a game below is a move of the pillar to that post, as in the tests.

### Bugs

**1. On a small phone held sideways, a finger can't reach its own pieces or any button.**

- Input: open the page on a touch screen of 667 by 375, or 640 by 360, and swipe up to see the rest.
- Right answer: the whole board is in view, or the page scrolls to it. README.md says that the game
  works with a finger, and at 740 by 360 the board fits.
- What it did: at 667 by 375 the board is 667 px tall and as wide as the screen. Only the title and
  rows 7 to 5 show in full. Every ring, the news and all the buttons are below the screen. A swipe
  on the board scrolls nothing, and one from the title moved the page 16 px at most, where the
  nearest rings are 135 px out of view. If the page is already scrolled so that the board fills the
  screen, say by 200 px, no swipe moves it either way. Held upright, the phone works.

**2. On other small, wide screens, the ending's banner is partly off the screen.**

- Input: on a touch screen of 844 by 390, play `d2-d3 d6-c5 d3-d4 d7-c6 d4-d5 b6-a5 d5-d6 a5-a4
  d6-d7` between friends on Vasarely.
- Right answer: the whole banner is in view, with its verdict and "Play again". It's there to say
  how the game ended. The ticket named only two other sizes, so this matters less.
- What it did: 51 of the banner's 104 px are above the screen, with the start of its verdict and
  half of its button. Scrolling doesn't bring them back. It's the same at 740 by 360, and in a
  desktop window of 700 by 600 only 9 px of the button show. In its lower place, at the end of the
  tests' 19-piece game, the banner runs 23 px off the bottom at 844 by 390. The verdict can still be
  read beside the board.

### For the owner to decide

These look deliberate, or README.md names them. Each was seen. Game A is `d2-e3 d6-e5 e3-f4 c7-c6
f4-e5 c6-c5 e5-e6 27`, between friends on Vasarely.

- **Should one move in an idle tab erase an unfinished game?** Leave a tab at the opening, play game
  A in a second tab, close that, and move in the first. Game A is gone, with no warning.
- **Should a reload swap a new game for the old one?** Open game A in two tabs. In the first, start
  a new game with the same setup, or drop every turn. Play b2-b3 in the second, and reload the
  first. It shows game A again, with nine turns, though "two tabs play separate games".
- **Should "Play again" ask first?** It wipes a finished game and its marks at once, and Undo doesn't
  bring them back. Play from here asks before it drops even one turn.
- **Should the panel show falls for a move that isn't allowed?** After seven turns of game A, hold
  the pillar on 20, out of reach. The panel has f7, e6 and f6 in red, while the board strikes none
  and the move would be refused. The news does say that it's too far.

### What's called proved

In a scratch copy, `stet prove` still passed with all of these slips at once: pieces painted under
the cues, every piece painted as a ring, a stray figure and a stray mark on the board, and a press
that picks up from an empty square. The program has none of them, but README.md read as if some were
ruled out.

## 2027-01-08, of 6fac2a1

A second look at the same code, where the review above didn't go. Three small bugs, none of which
loses a game or changes its result. The two bugs above are still open.

### What was tried

All of it was on the built page, in Chromium. Phones, fingers and keyboards were emulated, and what
a screen reader says was read from the page's live text.

- About 2,000 random keys, presses and moves that overlap, such as a shortcut or a dialog in the
  middle of a drag. Nothing crashed, and the list always had as many turns as the save.
- Every first move of the two longer puzzles, 32 in all, each followed by the page's reply and the
  hinted move. Only g4-f5 and c3-b4 led to "Solved!".
- Shortcuts after the focused button is disabled or gone, with a switch in focus, and with a capital
  letter. Enter held on a button, both mouse buttons at once, and a move with the strip button held.
- Double presses on New game, Play from here, Cancel and Got it at 13 sizes, and on "Play a game" at
  two. None lost a turn. Back and Undo were pressed in one place through a whole game. They stayed
  under the finger, except that Undo moved at 844 by 390.
- Blocked storage, which the page reports, and unreadable switches and puzzle ticks. Going offline,
  a missing worker, a frozen tab, and leaving the page and coming back in its turn. A browser that
  was killed two seconds after a move, and one that quit at once, both kept the game.
- Forty hints in a row, and hints in 19 positions of the 19-piece game, which took 0.4 s at most.
- Forced colors, and a 24 px default font. That font brings the second bug above to 1280 by 800,
  where 26 px of the banner are off the top.

A blockade still hasn't been seen on the page.

### Bugs

**1. A screen reader hears the rim's rows upside down.**

- Input: with the board in focus, press Up, and then Left four times. The cursor is on the rim
  beside a2, on the tile that's labeled 2. Then press Up five times, to the tile labeled 7.
- Right answer: those tiles are on rows 2 and 7, as their labels, the squares beside them and
  README.md have it. These words are all that a listener has to place the pillar by.
- What it did: it says "The rim, row 7, column 1" beside a2, and "The rim, row 2, column 1" beside
  a7. One step to the right of that "row 2", it says "a7".

**2. On a phone 320 px wide, New game runs off the screen.**

- Input: open the page on a touch screen of 320 by 568.
- Right answer: the page fits the screen's width, as it does at 360.
- What it did: the button ends at 334 px, which makes the whole page 14 px too wide. It still works.

**3. On a Turkish F keyboard, Ç strips the background.**

- Input: hold the key that spells `ç` and has the code `KeyB`, as it does on that keyboard.
- Right answer: nothing happens. README.md gives the key in B's place only to a keyboard for another
  alphabet, and this one is Latin, with a B of its own.
- What it did: the background is stripped, as if B were held.

### For the owner to decide

Each was seen.

- **Should the news be in view with the board on an upright phone or tablet?** At 390 by 664, tap d2
  and then d4. The reason for the refusal is 745 px down the page, and the headline 715 px, so
  neither shows. The reason is off the screen at 768 by 1024 too. At 390 by 800, Undo and New game
  can't be in view with the board, and after Start the new board is wholly above the screen.
- **Should a screen reader be told where the pillar goes?** The news says only "Rings moved the
  shadow.", and a hint "Try moving the pillar to the circled tile."
- **Should a game by eye keep strengths from the ear too?** With "Show strengths" off, the cursor
  still reads "b7: crosses, strength −16", as README.md says. It doesn't say that a step's note also
  gives the strength away: 392 Hz for −11, 440 for −1 and 523 for +12.
- **Should the board keep Alt+Left from the browser?** While it has the focus, that key is taken
  for an arrow, so it can't go back a page. The letter shortcuts are left alone while Alt is down.
