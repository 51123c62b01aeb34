# Whose Skeleton Is It

A museum has one crate of bones, and two curators who can't agree on what it was. Each has a public
diagram of an invented creature. They take turns to attach a bone to one shared mount, and the
finished beast walks out of the building under the winner's label.

Pick a bone from the crate, and then a socket: click or tap both, drag with a mouse, or use Tab and
Enter. Each socket's tag shows what both theories would gain. To see what each theory takes a mounted
bone for, point at it, or Tab to the hips and use ← and →. The buttons above the mount swing the
same bones round into the pose that either theory sees in them. **New game** has six creatures, three
rivals, and a game for two people at one screen. When a game is over, **Play the return** lets each
player argue the other theory. The browser keeps the game in progress, and under **Escaped** it keeps
the standings and the last 24 beasts. **Bring it back**, on any beast's poster, puts that game on the
mount again.

It's written in Stet, and drawn in HTML and SVG. Stet's pages are experimental, and this one has
only been tried in Chromium.

    stet run --watch    # serves it at http://127.0.0.1:8080, with Node 22.15 or later
    stet test --scripts # the page tests and the script need Chromium
    stet prove
    stet release        # writes the site to site/dist

## The rules

- The curators alternate. A bone goes in any free socket whose joint fits it, ball or peg.
- Every bone is used once at most, and the skeleton stays one branching structure.
- A theory's score is its best match with the skeleton, outward from the hips. Any branch may be
  taken for any branch of the diagram, whatever its socket and whenever it was attached.
- The rival uses that same score for both theories, and plays for the largest lead.

The brief left the rest open, so these are the page's own choices.

- In a match, the very bone that the diagram shows earns 3, and any other bone in its place earns 1.
  The match goes on beyond such a stand-in. A bone that has no place earns nothing.
- Every creature has 16 bones besides its hips. The crate has as many of each kind as the creature
  that needs more, so either could be built.
- The two theories are always different creatures. A saved game that has one on both sides gives way
  to a new game, and the wall leaves such a beast out.
- The game ends when nothing fits. A tie goes to whoever moved second, since the beast needs a label.
- If you take back a finished game and finish it again, the new beast takes the old one's place on
  the wall, however different it is. With a reload in between, both are kept.
- Each tab plays its own game, and keeps its own beasts on the one wall. There's one saved game, so
  a reload or a new tab gets the game of whichever tab last moved, took back, began a game or brought
  one back.
- Opening a new crate abandons an unfinished game or debate, which counts for nothing. New game warns
  of that, except for a single game with bare hips. A move in an old tab gives no warning.
- The Intern looks one move ahead, the Keeper two and the Director three. A hint is a move that the
  Director might make, which isn't always a winning one.
- The creatures are the same size, but they aren't evenly matched. A debate makes up for that.

After a move, the caption may warn of harm to the other theory. A best match is any match that's
worth that theory's present score. A card shows any one of them, but a warning goes by them all, so
the card may have the bone in another part than the warning names.

- It warns of a dead end exactly when the new bone has no socket, and every best match takes it for
  a bone that more should hang from. It names the smallest loss among those matches, with its part.
  If different parts tie for that, it names any of them.
- Otherwise it warns of the last bone exactly when the crate has no more of that kind, and every
  best match leaves a bone of that kind in the diagram without an exact one.
- Otherwise it gives no warning.

A warning is about the skeleton as it stands, and later bones may change the best match.

### Choosing a socket

- A press on a tag chooses that tag's socket. Otherwise a press on a free socket that fits the bone
  in hand chooses that socket. Otherwise a press on an outline chooses its socket, and where outlines
  cross, any of those drawn there.
- A near miss counts only where none of those is drawn, and never on a joint. On a mounted bone it
  counts only just beside a socket that fits. If several outlines are near, it may choose any of them.
- Previews and dropped bones follow the same rule.

### New game

- A game has the players, creatures and order that New game showed.
- **Swap who starts** changes only the order, and each player keeps their creature. Two friends also
  keep their names, figures, colors and places. Against a rival, whoever starts a new game is blue.
- Choosing the other player's creature trades the two. Arrowing along a row gives the same two
  theories as one click on the creature where the arrows stop.
- When the opponent is changed, you and Dr. Cobalt stand for each other, with the same creature and
  the same turn.
- New game suggests this game's setup, order included. During or after a return, it suggests the
  first game's.

### Debates

A game and its return make a debate, in which each player has each theory once.

- A finished game offers **Play the return**, unless it's itself a return. Each press begins a debate
  of its own.
- The return has the same opponent, bare hips and a full crate. The same creature starts, but the
  players exchange creatures, so whoever moved second now starts.
- Each player keeps their name, figure, color and place on the screen, and blue still comes first.
  Each card also shows its player's first-game score and running total.
- Each game has its own winner, tie rule, walk and beast. A player's total is the sum of their own
  two scores. The larger total wins the debate, and equal totals draw it.
- Take back goes no further than the start of the return. Nothing that's done in the return changes
  the first game or its scores.
- The standings have every tab's debates, against each rival and between Dr. Cobalt and Prof. Rust.
  Single games don't count, and a debate stays there after its beasts have left the wall.
- Only a debate's first finish counts, in whichever tab it comes, and that result never changes. A
  later finish still walks out and hangs on the wall, and its caption says that it isn't counted.
- A debate is "with help" once Hint or Take back has been used in either game, even before a reload.
  It counts, and the standings say how many of the wins were with help.
- Help in a return goes for every tab that has that return. Until then each tab plays its own game,
  so help in a first game goes with the tab that had it, and with what that tab saves.
- A reload brings back the return, its totals and whether there was help. If the saved first game is
  damaged or unfinished, the return goes on as a single game, in the same colors.

### Bringing a beast back

- Every poster has **Bring it back**. That closes the dialog, and puts the finished game on the mount
  with the very bones, players, scores and winner that it ended with. A return has its first-game
  scores and totals. The beast walks out from the start, even if it was already on the mount.
- It adds no poster, removes none, and leaves their order and the standings as they were.
- It's then this tab's game and the saved game, like any other finished game. So its ending can be
  taken back and replaced, and a single game offers its return, however many it has had.
- It asks first whenever New game would warn, and Cancel leaves everything as it was. A rival goes
  on with its turn meanwhile, as it does behind any dialog. If the game finishes, the question stops
  warning and still waits for its answer.
- The focus stays with its beast, whichever tab changes the wall, and returns there after Cancel. If
  that poster has left the wall, the focus goes to the dialog's heading, though agreeing to a question
  that's already open still brings back its beast.
- A poster remembers whether its game had help by the time it ended, and whether its finish wasn't
  counted, and both come back with it. If the very same beast is finished twice, its one poster has
  the later finish. A beast that's already on the mount keeps its caption and any help.
- Posters from before this button remember neither. Unless it's already on the mount, such a game
  comes back without help. Its finish is said not to be counted if the standings have another outcome
  for its debate, or the wall has an earlier finish of it.

## What's proved

These hold for every game, unless one of the checks in the next section stops a click or a move.
`stet prove --list-claims` prints the claims.

The proofs are about what the rules work out. That the page shows those answers, and saves each game,
poster, finish and use of help, is only tested. No proof stops the browser from losing what's saved.

**The mount**

- Every diagram has 16 bones. The crate starts with as many of each kind as the diagram that shows
  more, and the mount never has more of a kind than that.
- Each bone hangs from an earlier one, in a socket that exists and fits it, and no socket holds two.
- A move is accepted exactly when it's that side's turn, the bone is left, and the socket is free
  and fits. It adds that one bone and passes the turn. A refused move changes nothing.
- The game is over exactly when there's no such move. The higher score then wins, and a tie goes to
  whoever moved second.

**The scores**

- A score is the worth of a real match between the diagram and the bones as they're joined on the
  mount, and no match is worth more.
- Two games in which the same bones hang from each other give a creature the same score, whatever
  the order of the moves, the sockets that they used, or the side that the creature is on.
- The score that's worked out for a theory's card is that same score. Its tally counts each of the
  16 bones once, and adds up to the score at 3 for an exact bone and 1 for a stand-in. The marked
  bones are a real match, and one is marked exact just when it's the very bone.
- A bone is offered at every socket where it may go, and at no other. Each offer's gains are what
  that move would add to the two scores, and neither is ever negative.

**The rival, and sabotage**

- The rival picks a legal move whenever there is one. As far ahead as it looks, no other move makes
  sure of a larger lead, by the same scores that the players see. A hint is such a move, looking
  three moves ahead. How far each rival looks is only tested.
- A warning of a dead end or of the last bone is chosen exactly when its rule above says, going by
  every best match.
- The part that's said to be cut short really is, in some best match, and no best match has a smaller
  loss. Counting the bones in a loss is only tested.

**New game**

- A swap changes who starts. Each player keeps their creature, and each friend their name and color.
- Changing the opponent leaves you or Dr. Cobalt the same creature and turn. Against a rival, the
  setup that's suggested has blue start, and so does one whose opponent is changed or order swapped.
- What's suggested after a return has the first game's opponent, creatures and order. That the dialog
  shows these setups, and begins the game that it shows, is only tested.

**Debates**

- A return can be begun exactly when the game is over and isn't itself a return. It has the same
  opponent, bare hips and the same crate. Each player keeps their color, and has each theory once.
- A player's total is exactly the sum of their own two scores. The larger total wins the debate, and
  equal totals draw it.
- No move, hint or take-back in the return changes the first game.
- A saved return loads with the same first game and the same help. A saved first game is only
  accepted if every move is legal and it's played to the end.
- A hint or a take-back marks the game as helped, and nothing else that's done in the game sets or
  clears that mark. Its return inherits it. A game that's brought back can lose it, as said below.
- A debate is counted with help exactly when its return has that mark, or the standings have been
  told of help in it by any tab.
- The standings count the first finish that they're given for a debate, and never change it. Once a
  return's ending is taken back, the ending that replaces it isn't counted.
- Saved standings load as they were. The wins, draws and losses that are worked out for an opponent
  count just the debates with that opponent.

**Bringing a beast back**

- A finished game's poster can always be brought back, whatever is on the mount. It has the same
  bones, crate, players, scores, winner and first game as when it ended, and no bone can be added.
  That a button brings back its own poster is only tested.
- The game comes back as helped exactly when its poster says so, or that same beast is on the mount
  and has had help. So a hint or a take-back that came after the poster was hung can be forgotten.
- If the page has a warning to give, a beast only comes back once the question is agreed to. That
  only its button agrees, and that it warns of this tab's unfinished game or debate, is only tested.
  It never warns of another tab's.
- Bringing a beast back never runs the code that hangs a poster or updates the standings. That the
  saved wall and standings stay just as they were is only tested.

**What the page may do to the game**

- A person's move is accepted exactly when it's legal and it isn't the rival's turn. On the rival's
  turn, the only bone that can be added is a best one for its rank in that very position. The rival
  never moves for a person.
- Taking back goes to just before a person's latest move, in the same game, with the later bones
  back in the crate.
- A saved game loads as the same game. If it has an illegal move, it loads up to that move.
- The two sides never have the same creature. A saved game that has one twice is refused.
- A new beast goes first on the wall, and the others keep their order. The only ones to leave are a
  copy of it, the ending that it replaces, and the oldest if there's no room. That the wall has room
  for 24, and that two separate games aren't taken for copies, is only tested.
- A game only asks to replace its own ending, after that's been taken back. That the page passes this
  on to the wall is only tested.
- Only a socket, its tag, the outline of a bone there, or a dragged bone makes a person's move, and
  only the top bar takes one back. Which socket a press chooses is only tested.
- Only New game, Play the return, Bring it back and loading start a game or load one.
- The browser's storage is only written by the code that saves the game, the wall and the standings,
  by Bring it back, and by the mute button.

## What's checked as it runs

A failure here would be a bug, and would end that click or move.

- That a diagram fits together, each time that it's mounted. A test mounts all six.
- That a lead in the rival's search is under 1,000 either way.
- That the search for every best match finds at least one.
- That the picture has room for every socket's tag.
- That the New game dialog hands over two different creatures.

## What's only tested

- That the views draw the numbers that were proved, on the right side. Some games are worked out by
  hand. In ten more, random moves, waits, take-backs and reloads are compared with a plain list of
  moves, and the scores, tallies, tags, crate and saved game are read back after each.
- That the page saves after each change, loads what it saved, and puts a finished beast on the wall.
  Three tabs finish, take back and reload one game at random, beside a plain list of beasts.
- That each press of Play the return gets an id of its own, and that the page hands each finish and
  each use of help to the standings. Three tabs move, hint, take back and reload in debates at random,
  beside a plain account, and the totals, the caption and the standings are read back.
- That a poster's button brings back that poster's game, saves it and starts its walk again, and
  whether the caption then says that its finish isn't counted. Three tabs finish, take back, reload
  and bring back games at random, beside a plain list of posters and their help.
- That the focus keeps to its beast while the wall changes at random, and that the question follows
  the game behind it.
- That New game shows what was chosen, begins that game, and suggests it again. Random clicks and
  arrow keys are compared with a plain account of who has what and who starts.
- That each player is drawn in their own color and place, that each row of the standings has the
  right names, and the words of a debate's result and of New game's warning.
- That games and walls from before there were debates load, that a return outlives a first game whose
  text can't be read, and that help doesn't make two beasts of one.
- That the bone in hand is one that the crate still has, after every event of every page test.
- That the rival does take its turn, and that the Intern, the Keeper and the Director look one, two
  and three moves ahead.
- The words of a remark, that it's about the other theory, and how many bones it says were cut off.
  They're compared with a plain search for the best matches after every move of generated games.
- That the diagrams differ, so that no skeleton suits two theories.
- That the mounted bones stay solid in every pose, apart from the brief glows of a new bone and a
  waking beast. A script in site/test asks Chromium.
- The poses, the walk and the label, and the controls by mouse, touch and keyboard.
- Which socket a press or a preview chooses. On twelve random mounts, the pointer visits the tags, the
  free sockets, and spots on the outlines and the mounted bones.
- That tags don't hide each other, dialogs open at their tops, and buttons fit from 320 pixels up.
- That a card's preview covers no bone, and that the game fits three sizes of phone held sideways.

Scores and the rival's moves are also compared with plain searches, in case a claim is itself wrong.

How the drawings look was only judged by eye, and no test listens to the sound. Bones avoid each
other where they can, but a crowded skeleton may still overlap itself.

The standings grow by up to 130 bytes for a debate, and have been tried with 20,000.

## Limits

The owner has settled these as they stand.

- A tab only warns of its own game. A move in an old tab, or bringing a beast back there, replaces a
  newer saved game without asking, even an unfinished debate.
- A second tab can serve as a take-back. Trying a move in one tab and finishing differently in
  another isn't marked as help.
- Bringing a game back can clear help that came after its poster was hung. A poster from before that
  button loses its help, even if the standings have an earlier debate from that game as helped.
- Retaking a return's ending replaces the poster of the finish that counted. The new poster gives its
  own result, which may differ from the standings, and doesn't say that it wasn't counted.
- A browser has no lock on its storage, so if two tabs write the standings or the wall within a few
  milliseconds of each other, one of those writes may be lost.
- If one poster can't be read, the whole wall starts again with no message, and so do standings that
  can't be read. The old text is kept under "escaped.unread" or "standings.unread" in the browser's
  storage, and the page never offers it.
- On a small phone held sideways, such as 568 by 320, the cards fill the screen, and the walk is out
  of sight until the player scrolls. The whole game fits at 640 by 360.
- The walk can be silent with the sound on: after reloading a finished game, or on a page that was
  opened muted and unmuted after the last bone.
- In forced colors (high contrast), New game doesn't show which opponent is chosen.
- Pressing Back to the mount leaves nothing focused, and so does resting on Let it walk as the walk
  begins. One Tab gets back to the button.

## The code

It's all in site/src, apart from one test script in site/test.

| Files | What they have |
|-|-|
| bones, mount, bestiary, game | The rules |
| tree, matches, pairing, likeness, any_order, any_build | The score, and its proofs |
| rival, foresight, any_socket | The rival, what a best move is, and its proofs |
| ties, reading, harm, wording, offers | What's worked out from a game |
| setup, sitting, record, wall | Who is playing, what each may do, and what's saved |
| debate, standings | A game with its return, and the debates that have been counted |
| anatomy, shapes, pose, layout, interpretation, gait, camera, scene, point | Geometry |
| session, viewing, dragging, sound | The page's state |
| app, and the rest | The views |

The page uses Stet's look, icons, dialogs, tooltips, list keys and data table. It leaves these parts:

- The dialogs' ready-made question, because its words can't change while it's open.
- extra/undo, because a game is already a list of moves, and taking back has to work after a reload.
- extra/zoomable, because the camera always fits the whole skeleton.
- widgets/tabs, because the three poses are one picture, and not three panels.
- extra/tree_view, because a skeleton is drawn as an animal, and not as rows.
