# Whose Skeleton Is It

This is a game for one or two players in a web page. A museum has one crate of bones, and two
curators who can't agree on what it was. Each has a theory, which is a public diagram of an invented
creature. They take turns to attach a bone to one shared mount, and every bone is scored against both
diagrams. When nothing else fits, the beast walks out of the building under the winner's label.

## Start it

The page is written in Stet, and drawn in HTML and SVG. Stet's pages are experimental, and this one
has only been tried in Chromium. With Node 22.15 or later, run this and open http://127.0.0.1:8080.

    stet run --watch

## Play a short game

These steps start from a first visit, with no saved game.

1. Press **New game**, choose **A friend**, and give Prof. Rust the **Sunday Sailback**. Dr. Cobalt
   keeps the Marsh Periscope. Press **Open the crate**.
2. Pick the **Thigh** from the crate. A tag appears for each of the hips' four sockets, and its
   "+3 +3" is what the blue theory and the red one would gain. Press any tag.
3. Attach the other three thighs in the same way, playing for each curator in turn. Both now have 8.
4. Attach a **Hoof** to each thigh. The caption says "Nothing else fits. Dr. Cobalt won, 16 to 12."
   The Marsh Periscope walks out.

**Play the return** then lets each player argue the other theory, and the two games make a debate.
**Escaped** has the standings of the debates, and a wall with a poster of each recent beast.
**New game** has six creatures, and three rivals that the page plays.

You can click or tap a bone and then a socket, drag with a mouse, or use Tab and Enter. To see what
each theory takes a mounted bone for, point at it, or Tab to the hips and use ← and →. The buttons
above the mount swing the bones into the pose that either theory sees in them.

## What's proved

The proofs are about what the rules work out, and not about what the page draws or the browser keeps.
`stet prove --list-claims` prints the claims.

**The mount**

- Every diagram has 16 bones. The crate is packed as the rules say, and no bone is used twice.
- Each bone hangs from an earlier one, in a socket that exists and fits it, and no socket holds two.
- A move is accepted exactly when it's legal and it's that side's turn. It adds that one bone and
  passes the turn. A refused move changes nothing.
- The game is over exactly when there's no legal move, and the winner is the one that the rules
  name.

**The scores**

- A score is the worth of a real match between the diagram and the mount, and no match is worth
  more.
- Two games in which the same bones hang from each other give a creature the same score, whatever
  the order of the moves, the sockets that they used, or the creature's side.
- The tally for a card counts each of the 16 bones once, and adds up to that same score. Its marked
  bones are a real match, and one is marked exact just when it's the very bone.
- A bone is offered at every socket where it may go, and at no other. Each offer's gains are what
  that move would add to the two scores, and neither is ever negative.
- A warning of harm is chosen exactly when its rule says. The part that's said to be cut short
  really is, in some best match, and no best match has a smaller loss.

**The players**

- The rival picks a legal move whenever there is one. As far ahead as it looks, no other move makes
  sure of a larger lead, by the players' own scores. A hint is such a move, looking three moves
  ahead.
- On the rival's turn, only such a move can be made. On a person's turn, any legal move of theirs is
  accepted, and the rival never moves for them.
- Taking back goes to just before a person's latest move, with the later bones back in the crate.
- The two sides never have the same creature, and a saved game that has one twice is refused.
- A swap changes who starts, and keeps each player's creature and each friend's color. Changing the
  opponent leaves you or Dr. Cobalt the same creature and turn.
- The setup that's suggested after a return has the first game's opponent, creatures and order.
  Against a rival, blue starts in a suggested setup, and after either of those changes.

**Debates**

- A return can be begun exactly when the game is over and isn't itself a return. It has the same
  opponent, bare hips and the same crate. Each player keeps their color, and has each theory once.
- A player's total is the sum of their own two scores. The larger wins, and equal totals draw.
- No move, hint or take-back in the return changes the first game.
- A hint or a take-back marks the game as helped, and nothing else that's done in the game sets or
  clears that mark. Its return inherits it. A debate is counted with help exactly when its return
  has that mark, or the standings have been told of help in it.
- The standings count the first finish that they're given for a debate, and never change it. Once a
  return's ending is taken back, the ending that replaces it isn't counted.
- The wins, draws and losses that are worked out for an opponent count just that opponent's debates.

**Saving, and the wall**

- A saved game loads as the same game, with the same first game and help. One that has an illegal
  move loads up to that move, and a first game is only accepted if it's legal and finished. Saved
  standings load as they were.
- A new beast goes first on the wall, and the others keep their order. The only ones to leave are a
  copy of it, the ending that it replaces, and the oldest if there's no room. A game only asks to
  replace its own ending, after that's been taken back.
- A finished game's poster can always be brought back, with the bones, crate, players, scores,
  winner and first game that it ended with, and no bone can be added. It comes back as helped
  exactly when its poster says so, or that same beast is on the mount and has had help.
- If the page finds that something would be abandoned, a beast only comes back once the question is
  agreed to. Bringing it back never runs the code that hangs a poster or updates the standings.

**What each control may do**

- Only a socket, its tag, an outline, a near miss of one or a dragged bone makes a person's move,
  and only the top bar takes one back.
- Only New game, Play the return, Bring it back and loading start a game or load one.
- The browser's storage is only written by the code that saves the game, the wall and the standings,
  by Bring it back, and by the mute button.

**What's checked as it runs**

The proofs hold unless one of these checks fails, which would be a bug, and would end that click or
move. The page checks that each diagram fits together, that a lead in the rival's search is under
1,000 either way, that the search for every best match finds one, that the picture has room for every
tag, and that New game hands over two different creatures.

## What's only tested

- The page shows the proved numbers, and each player in their own color and place. Some games are
  worked out by hand, including the one above, and ten random ones are compared with a plain list of
  moves. The bone in hand is always one that the crate still has.
- The page saves each game, poster, finish and use of help in a fixed form, and loads them again.
  Older saves load, and damaged ones are dealt with as the rules and limits say.
- The wall has room for 24, and the page tells it which ending was taken back. Separate games aren't
  taken for copies, and help doesn't make two beasts of one.
- Each debate has an id of its own, and each row of the standings has the right names.
- A poster's button brings back its own game, saves it and restarts its walk, and the saved wall and
  standings stay as they were. The caption then says if its finish isn't counted.
- The page finds what would be abandoned, and only the question's button agrees to that. The
  question follows the game behind it, and the focus keeps to its beast while the wall changes at
  random.
- New game shows what was chosen, begins that game and suggests it again. Random clicks and arrow
  keys are compared with a plain account.
- The rival takes its turn, and each rank looks as far ahead as the rules say.
- The caption, the posters and the warnings have the right words. A remark is about the other theory
  and counts the lost bones rightly, as a plain search confirms after every move of generated games.
- All six diagrams fit together, and they differ, so that no skeleton suits two theories.
- A press or a preview chooses the right socket, on twelve random mounts.
- The poses, the walk and the label work, and so do the mouse, touch and the keyboard. The mounted
  bones stay solid, apart from the brief glows of a new bone and a waking beast.
- Tags don't hide each other, a card's preview covers no bone, and dialogs open at their tops.
  Buttons fit from 320 pixels up, and the game fits three sizes of phone held sideways.

Saving, debates and bringing back are each played at random in three tabs, beside a plain account.
Scores and the rival's moves are also compared with plain searches, in case a claim is itself wrong.
The drawings were judged by eye, and no test listens to the sound.

## The rules

### A game

- The curators alternate. A bone goes in any free socket whose joint fits it, ball or peg. Every
  bone is used once at most, and the skeleton stays one branching structure.
- The two theories are always different creatures, each with 16 bones besides its hips. The crate
  has as many of each kind as the creature that needs more, so either could be built.
- A theory's score is its best match with the skeleton, outward from the hips. Any branch may be
  taken for any branch of the diagram, whatever its socket and whenever it was attached.
- In a match, the very bone that the diagram shows earns 3, and any other bone in its place earns 1.
  The match goes on beyond such a stand-in. A bone that has no place earns nothing.
- The game ends when nothing fits. The higher score wins, and a tie goes to whoever moved second.
- The rival uses that same score for both theories, and plays for the largest lead. The Intern looks
  one move ahead, the Keeper two and the Director three. A hint is a move that the Director might
  make, which isn't always a winning one.

### Warnings of harm

After a move, the caption may warn of harm to the other theory, as the skeleton then stands. A best
match is any match that's worth that theory's score. A card shows any one of them, but a warning goes
by them all, so the card may have the bone in another part than the warning names.

- It warns of a dead end exactly when the new bone has no socket, and every best match takes it for
  a bone that more should hang from. It names the smallest loss among those matches, with its part.
  If different parts tie for that, it names any of them.
- Otherwise it warns of the last bone exactly when the crate has no more of that kind, and every
  best match leaves a bone of that kind in the diagram without an exact one.
- Otherwise it gives no warning.

### Choosing a socket

- A press on a tag chooses that tag's socket. Otherwise a press on a free socket that fits the bone
  in hand chooses that socket. Otherwise a press on an outline, which shows the bone in a socket,
  chooses that one. Where outlines cross, it may be any of those drawn there.
- A near miss counts only where none of those is drawn, and never on a joint. On a mounted bone it
  counts only just beside a socket that fits. If several outlines are near, it may choose any of
  them.
- Previews and dropped bones follow the same rule.

### New game

- A game has the players, creatures and order that New game showed. It suggests this game's setup,
  order included, or the first game's during or after a return.
- **Swap who starts** changes only the order, and each player keeps their creature. Two friends also
  keep their names, figures, colors and places. Against a rival, whoever starts a new game is blue.
- Choosing the other player's creature trades the two. Arrowing along a row gives the same two
  theories as one click on the creature where the arrows stop.
- When the opponent is changed, you and Dr. Cobalt stand for each other, with the same creature and
  the same turn.
- Opening a new crate abandons an unfinished game or debate, which counts for nothing. New game
  warns of that, except for a single game with bare hips.

### Debates

The creatures aren't evenly matched, and a debate makes up for that.

- A finished game offers **Play the return**, unless it's itself a return. Each press begins a
  debate of its own.
- The return has the same opponent, bare hips and a full crate. The same creature starts, but the
  players exchange creatures, so whoever moved second now starts.
- Each player keeps their name, figure, color and place on the screen, and blue is still shown
  first. Each card also shows its player's first-game score and running total.
- Each game has its own winner, tie rule, walk and beast. A player's total is the sum of their own
  two scores. The larger total wins the debate, and equal totals draw it.
- Take back goes no further than the start of the return, and nothing changes the first game.
- The standings have every tab's debates, against each rival and between Dr. Cobalt and Prof. Rust.
  Single games don't count, and a debate stays there after its beasts have left the wall.
- Only a debate's first finish counts, in whichever tab it comes, and that result never changes. A
  later finish still walks out and hangs on the wall, and its caption says that it isn't counted.
- A debate is "with help" once Hint or Take back has been used in either game. It counts, and the
  standings say how many of the wins were with help. Help in a return goes for every tab that has
  that return. Help in a first game goes with the tab that had it, and with what that tab saves.

### The saved game

- Each tab plays its own game, but there's one saved game. A reload or a new tab gets the game of
  whichever tab last moved, took back, began a game or brought one back. A tab only warns of its own
  game, so an old tab replaces a newer saved game without asking, even an unfinished debate.
- A reload keeps a game's help, and a return's totals. If the saved first game is damaged or
  unfinished, the return goes on as a single game, in the same colors.
- A saved game that has one creature on both sides gives way to a new game.

### The wall

- The wall has the last 24 beasts from all tabs, and leaves out any with one creature on both sides.
  If the very same beast is finished twice, its one poster has the later finish.
- If you take back a finished game and finish it again, the new beast takes the old one's place,
  however different it is. With a reload in between, both are kept.
- **Bring it back**, on any poster, closes the dialog and puts that game on the mount, with the very
  bones, players, scores and winner that it ended with, and a return's first-game scores and totals.
  The beast walks out from the start, even if it was already on the mount. The posters, their order
  and the standings stay as they were.
- It's then this tab's game, like any other that's finished. Its ending can be taken back and
  replaced, and a single game offers its return, however many it has had.
- It asks first whenever New game would warn, and Cancel leaves everything as it was. A rival goes
  on with its turn meanwhile, as it does behind any dialog. If the game finishes, the question stops
  warning and still waits for its answer.
- The focus stays with its beast, whichever tab changes the wall, and returns there after Cancel. If
  that poster has left the wall, the focus goes to the dialog's heading, though agreeing to a
  question that's already open still brings back its beast.
- A poster remembers whether its game had help by the time it ended, and whether its finish wasn't
  counted, and both come back with it. A beast that's already on the mount keeps its caption and any
  help.
- A poster that was saved before Bring it back existed remembers neither. Its finish is said not to
  be counted if the standings have another outcome for its debate, or the wall has an earlier finish
  of it.

## Limits

- Help can go unmarked. Bringing a game back forgets help that came after its poster was hung. One
  of those older posters loses all of its help, even if the standings have an earlier debate from
  that game as helped. Trying a move in one tab and finishing differently in another isn't marked.
- Retaking a return's ending replaces the poster of the finish that counted. The new poster gives
  its own result, which may differ from the standings, and doesn't say that it wasn't counted.
- A browser may lose what's saved. It also has no lock on its storage, so if two tabs write the
  standings or the wall within a few milliseconds of each other, one of those writes may be lost.
- If one poster can't be read, the whole wall starts again with no message, and so do standings that
  can't be read. The old text is kept under "escaped.unread" or "standings.unread" in the browser's
  storage, and the page never offers it.
- The standings grow by up to 130 bytes for a debate, and have been tried with 20,000.
- Bones avoid each other where they can, but a crowded skeleton may still overlap itself.
- On a small phone held sideways, such as 568 by 320, the cards fill the screen, and the walk is out
  of sight until the player scrolls. The whole game fits at 640 by 360.
- The walk can be silent with the sound on, after reloading a finished game, or on a page that was
  opened muted and unmuted after the last bone.
- In forced colors (high contrast), New game doesn't show which opponent is chosen.
- Pressing Back to the mount leaves nothing focused, and so does resting on Let it walk as the walk
  begins. One Tab gets back to the button.

## The code

    stet test --scripts # the page tests and the script need Chromium
    stet prove
    stet release        # writes the site to site/dist

It's all in site/src, apart from site/style.css and one test script in site/test.

| Files | What they have |
|-|-|
| bones, mount, bestiary, game | The rules |
| tree, matches, pairing, likeness, any_order, any_build | The score, and its proofs |
| rival, foresight, any_socket | The rival, what a best move is, and its proofs |
| ties, reading, harm, offers | What's worked out from a game |
| wording | The words for moves, results and warnings |
| setup, sitting, record | Who is playing, what each may do, and a game as it's saved |
| debate, standings, wall | A game with its return, the counted debates, and the posters |
| anatomy, shapes, pose, layout, interpretation, gait, camera, scene, point | Geometry |
| session, viewing, dragging, sound | The page's state |
| app, caption, crate, theory_card | The page, and its parts round the picture |
| stage, targets, drawing, hall, curators, placard | The picture |
| new_game, how_to_play, wall_dialog, standings_table, leave_question | The dialogs |
| helpers.tests, steps.tests | The games and the steps on the page that the tests share |

Every other .tests file is named for the file or the subject that it tests.

The page uses Stet's look, icons, dialogs, tooltips, list keys and data table. It leaves these parts:

- The dialogs' ready-made question can't change its words while it's open.
- extra/undo isn't needed, since a game is a list of moves, and taking back has to outlast a reload.
- extra/zoomable isn't needed, since the camera always fits the whole skeleton.
- widgets/tabs doesn't fit, since the three poses are one picture, and not three panels.
- extra/tree_view doesn't fit, since a skeleton is drawn as an animal, and not as rows.
