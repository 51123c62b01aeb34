# Reviews

## 2027-01-09, of 8f74243

There are two small bugs. Both need a game to finish while Escaped is open, and neither loses data.
I found no wrong score, winner, total or warning.

### What I tried

I played the built page in Chromium by mouse, touch and keyboard, from 320 to 1920 pixels wide,
beside a separate model of the rules. The page agreed with the model on:

- 371 beasts brought back from full walls of random games and returns: their bones, crates, players,
  scores and totals, with the wall and the standings unchanged. Some were then reloaded, retaken or
  given a return.
- 314 moves by a person, and 163 by the three rivals, which were checked by a plain search.
- The caption's warning and the tags' gains in 1,502 random positions.

These also did as they should: a double click, a double tap or a held Enter on Bring it back, Escape
at its question, dragging, reduced motion, storage that's full or blocked (the page says so), and
posters that were saved by the build from before the button.

### Bugs

**1. When the wall gains a poster, the focus moves to another beast, and Enter brings back that one.**

- Input: play the ticket's "two games". Open Escaped, and Tab to the first button, "Bring it back:
  Sunday Sailback, Prof. Rust won 16 to 12". In a second tab, open a new crate, and play four thighs
  and then hoof, hoof, hoof, claw. Back in the first tab, press Enter.
- Right: the Sailback comes back, since the player chose its button and hasn't moved the focus.
- Seen: the focus is on "Marsh Periscope, Dr. Cobalt won 16 to 14", and that beast comes back.
- It happens in one tab too. After the input of bug 2, press Cancel, which should leave everything
  as it was. The focus returns to the beast that has just finished, and Enter brings back that one.

**2. The question goes on saying that a game will count for nothing after it has finished.**

- Input: have a poster on the wall, and a game in which the rival is about to add the last bone.
  Mine had the Periscope against the Intern's Sailback, with four thighs and two hooves. Attach a
  third hoof, and within the 1.6 seconds that the rival takes, press Escaped and Bring it back. Wait.
- Right: the warning goes or changes, since the game has ended and nothing would be abandoned.
- Seen: the caption says "You won, 16 to 14" and the poster is hung, but the question still says
  "Bringing a beast back abandons this game, which then counts for nothing." In a return, it says
  that of a debate that the standings already have as a win.

### For the owner to decide

I saw each of these. README.md allows them or names the gap, so I haven't called them bugs.

1. **An old tab can erase an unfinished debate without asking.** Finish a game in tab A. In tab B,
   play part of its return, and close B. Bring back a beast in A. Nothing is asked, since A's own
   game is over, and the saved return is gone. Should it ask about the saved game too?
2. **Bringing a game back can clear its help.** Finish a game, press Take back and Hint, bring back
   its poster, and win the return. The standings have a win without help, though the Rules dialog
   says that a win is marked if either was used in either game. A poster from before the button also
   loses its help, even where the standings have an earlier debate from that game as helped.
3. **Retaking a return's ending removes the poster of the finish that counted.** Bring back a debate
   that was won 30 to 28, take back the claw and attach a hoof. Its one poster now says "The debate
   is drawn at 28 each", with no sign that this wasn't counted, under standings that show a win.
   With the same claw again, the winning beast comes back with "This finish isn't counted."
4. **On a small phone held sideways, the walk is out of sight.** At 568 by 320, the cards fill the
   screen after Bring it back, and only the top of the label shows unless the player scrolls. The
   whole game fits at 640 by 360.
5. **One unreadable poster empties the whole wall,** with no message, and unreadable standings start
   again in the same way. I could only cause that by editing the saved text. The old text is kept
   under "escaped.unread" or "standings.unread", where the page never offers it.
6. **Two tabs that finish at the same instant lose a result.** In 10 tries, 8 lost a debate from the
   standings and 9 lost a poster. With 50 ms between them, none did.
