# Reviews

## 2027-01-09, of 8f74243

There are two small bugs. Both need a game to finish while Escaped is open, and neither loses data.
I found no wrong score, winner, total or warning.

### What I tried

I played the built page in Chromium by mouse, touch and keyboard, from 320 to 1920 pixels wide,
beside a separate model of the rules. The page agreed with the model on:

- 371 beasts brought back from full walls of random games and returns: their bones, crates, players,
  scores and totals, with the wall and the standings unchanged. Some were then reloaded, retaken or
  given a return.
- 314 moves by a person, and 163 by the three rivals, which were checked by a plain search.
- The caption's warning and the tags' gains in 1,502 random positions.

These also did as they should: a double click, a double tap or a held Enter on Bring it back, Escape
at its question, dragging, reduced motion, storage that's full or blocked (the page says so), and
posters that were saved by the build from before the button.

### Bugs

**1. When the wall gains a poster, the focus moves to another beast, and Enter brings back that one.**

- Input: play the ticket's "two games". Open Escaped, and Tab to the first button, "Bring it back:
  Sunday Sailback, Prof. Rust won 16 to 12". In a second tab, open a new crate, and play four thighs
  and then hoof, hoof, hoof, claw. Back in the first tab, press Enter.
- Right: the Sailback comes back, since the player chose its button and hasn't moved the focus.
- Seen: the focus is on "Marsh Periscope, Dr. Cobalt won 16 to 14", and that beast comes back.
- It happens in one tab too. After the input of bug 2, press Cancel, which should leave everything
  as it was. The focus returns to the beast that has just finished, and Enter brings back that one.

**2. The question goes on saying that a game will count for nothing after it has finished.**

- Input: have a poster on the wall, and a game in which the rival is about to add the last bone.
  Mine had the Periscope against the Intern's Sailback, with four thighs and two hooves. Attach a
  third hoof, and within the 1.6 seconds that the rival takes, press Escaped and Bring it back. Wait.
- Right: the warning goes or changes, since the game has ended and nothing would be abandoned.
- Seen: the caption says "You won, 16 to 14" and the poster is hung, but the question still says
  "Bringing a beast back abandons this game, which then counts for nothing." In a return, it says
  that of a debate that the standings already have as a win.

### For the owner to decide

I saw each of these. README.md allows them or names the gap, so I haven't called them bugs.

1. **An old tab can erase an unfinished debate without asking.** Finish a game in tab A. In tab B,
   play part of its return, and close B. Bring back a beast in A. Nothing is asked, since A's own
   game is over, and the saved return is gone. Should it ask about the saved game too?
2. **Bringing a game back can clear its help.** Finish a game, press Take back and Hint, bring back
   its poster, and win the return. The standings have a win without help, though the Rules dialog
   says that a win is marked if either was used in either game. A poster from before the button also
   loses its help, even where the standings have an earlier debate from that game as helped.
3. **Retaking a return's ending removes the poster of the finish that counted.** Bring back a debate
   that was won 30 to 28, take back the claw and attach a hoof. Its one poster now says "The debate
   is drawn at 28 each", with no sign that this wasn't counted, under standings that show a win.
   With the same claw again, the winning beast comes back with "This finish isn't counted."
4. **On a small phone held sideways, the walk is out of sight.** At 568 by 320, the cards fill the
   screen after Bring it back, and only the top of the label shows unless the player scrolls. The
   whole game fits at 640 by 360.
5. **One unreadable poster empties the whole wall,** with no message, and unreadable standings start
   again in the same way. I could only cause that by editing the saved text. The old text is kept
   under "escaped.unread" or "standings.unread", where the page never offers it.
6. **Two tabs that finish at the same instant lose a result.** In 10 tries, 8 lost a debate from the
   standings and 9 lost a poster. With 50 ms between them, none did.

## 2027-01-09, of 7253486

There are four small bugs, and none loses saved data. The first can make a move that the player
didn't choose. I found no wrong score. The code hasn't changed since the review above, so its
bugs and questions still stand.

### What I tried

That review was mostly of the rules and of Bring it back. This one is of where a tap lands, New game,
the drawing and the sound. I played the site that `stet release` builds, in Chromium, from 320 to
2560 pixels wide. These did as they should:

- The scores agreed with a separate model in 270 builds of 90 skeletons, over all 30 pairings, with
  the order, the sockets and the sides changed. They also did at the end of 90 games played by Hint.
- None of 2,700 tags had its middle covered or off the screen.
- A drag begun on the rival's turn or in a theory's pose, a held Enter on New game, and muting.
- Quitting the browser on the rival's turn in a return. The game, its totals and its help came back.
- With the processor slowed four times, the slowest of 40 hints took 0.7 seconds. Counting a debate
  beside 20,000 others and opening a full wall each took about as long.

### Bugs

**1. A tap on one socket's outline can put the bone in another socket, for another score.**

- Input: on a touch screen of 390 by 844, two friends have the Periscope and the Sailback. Attach a
  sail to socket 4 of the hips, a thigh to socket 2 and the ribcage to socket 1. Pick a sail. Tap the
  lower half of the backbone of the outline that hangs from the hips, at (211, 392), just above its
  "+1 +1" tag. No other outline is drawn at that spot.
- Right: the sail goes on the hips, and the scores are 8 and 10, as when that tag is tapped.
- Seen: it goes on the ribcage, and the scores are 8 and 12. A finger gets no preview first, and
  Take back marks the debate as helped.
- It happens on a socket itself too, and with a mouse. In a new game at 1280 by 800, pick the ribcage
  and click the middle of the hips' lower right socket. It goes in the lower left one.
- In random games, 81 of 1,054 outlines had a part that belonged to another socket in this way, up
  to half of the outline. The middles of 76 of 4,365 sockets led elsewhere, always for the same gains.

**2. Choosing the second theory with the arrow keys changes the first.**

- Input: in an empty browser, open New game by keyboard, and Tab to your theory. Press → three times,
  for the Mudlark. Tab to the Keeper's theory, press → four times, for the Committee, and press Enter.
- Right: your Mudlark plays the Keeper's Committee, as it does if those two are clicked.
- Seen: you have the Sailback, which you never settled on. Passing over the Mudlark in the second row
  replaced your choice, and moving on didn't put it back.

**3. The whole skeleton fades in and out for as long as it's on the mount.**

- Input: open the page, with or without bones on the hips, and watch. Don't ask for reduced motion.
- Right: the mounted bones stay solid, as they do with reduced motion.
- Seen: they fade to half strength and back every two seconds, without end, while their pins stay
  solid. The iron post shows through the hips, and real bones look much like the outlines of offered
  ones. It's the pulse that Stet's look gives to a placeholder for something that's still loading.

**4. Between friends, "Swap who starts" doesn't swap who starts.**

- Input: in an empty browser, press New game, A friend, Swap who starts and Open the crate.
- Right: Prof. Rust starts with his Goose, just as a rival would start and keep its creature. Or,
  since README.md has blue start every new game, the button says what it does.
- Seen: "Dr. Cobalt's move", as before. The two have traded creatures, so she has his Goose.

### For the owner to decide

I saw each of these. README.md allows them, names the gap or doesn't cover them.

1. **One move in an old tab erases a newer saved game.** Leave tab A in a game. In tab B, open a new
   crate and play three bones. Move once in A, and reload B. B's game is gone, with no warning.
2. **A second tab is a take-back that isn't help.** Open a return in two tabs. Try a move in one, see
   the rival's answer, and finish differently in the other. The debate is counted without help.
3. **The walk can be silent with the sound on.** Reload a finished game and press Let it walk, and no
   note is played. The same goes for a page that was opened muted, and unmuted after the last bone.
4. **In forced colors (high contrast), New game doesn't show which opponent is chosen.**
5. **The focus is dropped at the end of a game.** Pressing Enter on Back to the mount leaves nothing
   focused, and so does resting on Let it walk as the walk begins. One Tab gets back to the button.
