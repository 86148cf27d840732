# Reviews

## 2027-01-08, of 69fe932

Two bugs, both in the layout of small, wide screens. None was found in the rules or the saves.

### What was tried

All of it was on the built page, in Chromium. Phones and fingers were emulated.

- 26 random games on the five floors, by drags and clicks, with Undo, reloads, Puzzles, playing by
  eye, looking back and Play from here mixed in. At 1,944 moments, the marks and figures that were
  drawn, fallen ones too, the scores, the headline, the dangers and the falls all matched a separate
  model of README.md's rules. So did each save, and each finished game's "Missed" and "Allowed"
  marks. Two games were draws. None was a blockade.
- All six puzzles by their hints, the 19-piece ambush, and the 117-turn game's marks (0.3 s).
  Unblinking chose within a second in five positions.
- Undo, Back and Puzzles while the page holds the pillar. Shortcuts inside the Drop dialog, a dialog
  opened in the middle of a drag, and a drag let go off the board.
- Two tabs, a save cut short, one with an illegal move, and full storage, which the page reports.
- Eleven sizes of screen.

A number in a game below is a move of the pillar to that post, as in the tests.

### Bugs

**1. On a small phone held sideways, a finger can't reach its own pieces or any button.**

- Input: open the page on a touch screen of 667 by 375, or 640 by 360, and swipe up to see the rest.
- Right answer: the whole board is in view, or the page scrolls to it. README.md says that the game
  works with a finger, and at 740 by 360 the board fits.
- What it did: at 667 by 375 the board is 667 px tall and as wide as the screen. Only the title and
  rows 7 to 5 show in full. Every ring, the news and all the buttons are below the screen. A swipe
  on the board scrolls nothing, and one from the title moved the page 16 px at most, where the
  nearest rings are 135 px out of view. If the page is already scrolled so that the board fills the
  screen, say by 200 px, no swipe moves it either way. Held upright, the phone works.

**2. On other small, wide screens, the ending's banner is partly off the screen.**

- Input: on a touch screen of 844 by 390, play `d2-d3 d6-c5 d3-d4 d7-c6 d4-d5 b6-a5 d5-d6 a5-a4
  d6-d7` between friends on Vasarely.
- Right answer: the whole banner is in view, with its verdict and "Play again". It's there to say
  how the game ended. The ticket named only two other sizes, so this matters less.
- What it did: 51 of the banner's 104 px are above the screen, with the start of its verdict and
  half of its button. Scrolling doesn't bring them back. It's the same at 740 by 360, and in a
  desktop window of 700 by 600 only 9 px of the button show. In its lower place, at the end of the
  tests' 19-piece game, the banner runs 23 px off the bottom at 844 by 390. The verdict can still be
  read beside the board.

### For the owner to decide

These look deliberate, or README.md names them. Each was seen. Game A is `d2-e3 d6-e5 e3-f4 c7-c6
f4-e5 c6-c5 e5-e6 27`, between friends on Vasarely.

- **Should one move in an idle tab erase an unfinished game?** Leave a tab at the opening, play game
  A in a second tab, close that, and move in the first. Game A is gone, with no warning.
- **Should a reload swap a new game for the old one?** Open game A in two tabs. In the first, start
  a new game with the same setup, or drop every turn. Play b2-b3 in the second, and reload the
  first. It shows game A again, with nine turns, though "two tabs play separate games".
- **Should "Play again" ask first?** It wipes a finished game and its marks at once, and Undo doesn't
  bring them back. Play from here asks before it drops even one turn.
- **Should the panel show falls for a move that isn't allowed?** After seven turns of game A, hold
  the pillar on 20, out of reach. The panel has f7, e6 and f6 in red, while the board strikes none
  and the move would be refused. The news does say that it's too far.

### What's called proved

In a scratch copy, `stet prove` still passed with all of these slips at once: pieces painted under
the cues, every piece painted as a ring, a stray figure and a stray mark on the board, and a press
that picks up from an empty square. The program has none of them, but README.md read as if some were
ruled out.
