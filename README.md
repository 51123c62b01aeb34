# Whose Skeleton Is It

A museum has one crate of bones, and two curators who can't agree on what it was. Each has a public
diagram of an invented creature. They take turns to attach a bone to one shared mount, and the
finished beast walks out of the building under the winner's label.

Pick a bone from the crate, and then a socket: click or tap both, drag with a mouse, or use Tab and
Enter. Each socket's tag shows what both theories would gain. The buttons above the mount swing the
same bones round into the pose that either theory sees in them. **New game** has six creatures, three
rivals, and a game for two people at one screen. The browser keeps the game in progress, and the
last 24 beasts under **Escaped**.

It's written in Stet, and drawn in HTML and SVG. Stet's pages are experimental, and this one has
only been tried in Chromium.

    stet run --watch    # serves it at http://127.0.0.1:8080, with Node 22.15 or later
    stet test           # the page tests need Chromium
    stet prove
    stet release        # writes the site to site/dist

## The rules

- The curators alternate. A bone goes in any free socket whose joint fits it, ball or peg.
- Every bone is used once at most, and the skeleton stays one branching structure.
- A theory's score is its best match with the skeleton, outward from the hips. Any branch may be
  taken for any branch of the diagram, whatever its socket and whenever it was attached.
- The rival uses that same score for both theories, and plays for the largest lead.

The brief left the rest open, so these are the page's own choices.

- In a match, the very bone that the diagram shows earns 3, and any other bone in its place earns 1.
  The match goes on beyond such a stand-in. A bone that has no place earns nothing.
- Every creature has 16 bones besides its hips. The crate has as many of each kind as the creature
  that needs more, so either could be built.
- The game ends when nothing fits. A tie goes to whoever moved second, since the beast needs a label.
- The Intern looks one move ahead, the Keeper two and the Director three. A hint is a move that the
  Director might make, which isn't always a winning one.
- The creatures are the same size, but they aren't perfectly balanced. In trial games between equal
  rivals, the Dread Goose lost most often.

## What's proved

These hold for every game, in any call that returns.

- The mount never has more of a kind of bone than the crate held. Each bone hangs from an earlier
  one, in a socket that exists and fits it, and no socket holds two.
- A move is accepted exactly when it's that side's turn, the bone is left, and the socket is free
  and fits. It adds that one bone and passes the turn. A refused move changes nothing.
- The game is over exactly when there's no such move. It then has a winner, whose score is at least
  the other's, and the first curator never wins a tie.
- The tree that's scored has just the mount's bones, joined as they are on the mount.
- A score is the worth of a real match, and no match is worth more.
- Two trees that differ only in the order of their branches score the same, and adding bones to a
  tree never lowers its score.
- The rival picks a legal move whenever there is one.

## What's only tested

- That a bone is worth 3 or 1. Scores are compared with sums done by hand, and with a search of
  every match on small skeletons.
- That the rival's move is the best that it can see. Each rank is compared with a plain search that
  uses the players' own scores, on a few positions.
- That building a skeleton in another order gives a tree that the proof about order applies to.
- What's in the crate, the diagrams, taking back, and saving. A saved game is replayed through the
  proved rules when it's loaded.
- What the page shows: the scores, tallies, tags and remarks, the poses, the walk and the label, and
  the controls by mouse, touch and keyboard.

How the drawings look was only judged by eye, and no test listens to the sound. Bones avoid each
other where they can, but a crowded skeleton may still overlap itself.

## The code

It's all in site/src.

| Files | What they have |
|-|-|
| bones, mount, bestiary, game | The rules |
| tree, matches, pairing, likeness, any_order | The score, and its proofs |
| rival, reading, remarks, offers, setup, record | What's worked out from a game |
| anatomy, shapes, pose, layout, interpretation, gait, camera, scene, point | Geometry |
| session, viewing, dragging, sound | The page's state |
| app, and the rest | The views |

The page uses Stet's look, icons, dialogs and tooltips. It leaves these parts:

- extra/undo, because a game is already a list of moves, and taking back has to work after a reload.
- extra/zoomable, because the camera always fits the whole skeleton.
- widgets/tabs, because the three poses are one picture, and not three panels.
- extra/tree_view, because a skeleton is drawn as an animal, and not as rows.
