# Impossible Beam Brush

A web page for drawing impossible figures. Rough strokes snap into shaded square beams, the page
says which of their loops couldn't exist, and a ball rolls round those forever downhill.

It's written in Stet, whose pages are experimental. It has only been tried in Chromium.

    stet run --watch    # serves it at http://127.0.0.1:8080, and needs Node 22.15 or later
    stet test           # runs the tests, some of them in Chromium
    stet prove          # proves the claims
    stet release        # writes the site to site/dist

## Using it

- **Drag** to draw. Bring a stroke back to its start to close a loop.
- **Draw over a beam** to bring it forward at the crossings that you go through. Going back takes a
  stroke's steps away, so rubbing to and fro may bring nothing forward.
- **Tap a crossing** to change which beam is in front.
- **Arrange** picks up the pieces that you tap, to be dragged, turned, mirrored, copied or removed.
- **Join** joins the beams of a crossing, which has a ring, or parts those of a joint, which has a dot.
- **Pick a loop** in the list to see its sums and put the ball on it.
- **Side view** turns the figure in space, and shows the gap that an impossible loop hides.
- **Save** gives an SVG, still or with the ball rolling, or a link. The browser keeps your drawing too.
- **Examples** has figures to start from, and then your own earlier drawings. The bin beside one
  removes it. By keys, the arrows reach the bin, and F8 reaches the notice's **Put it back**.
- Scroll or pinch to move and zoom, and **Show all** to see the whole figure with its label.
- The **?** button lists the keys, which can draw, arrange and join as well.

## The rules

The proofs are about the functions that change a figure or judge it. Three gaps apply to every rule:

- **Where the pointer went is only tested.** A rule about a stroke is proved for the stroke once it's on
  the grid. "Snapping", below, says how it gets there.
- **The page is only tested.** That means what a tap, a drag or a key picks, the preview, Undo, and all
  that's shown, stored or saved, including the ball and the side view's picture.
- **No proof rules out a panic or an endless search.** They also assume that a step on the grid doesn't
  overflow, which it can't anywhere near the sheet.

A *piece* is beams that are joined together. It *could be built* if none of its loops is impossible, and
only then is one of its beams really *nearer* than another. A crossing is *chosen* once it has been tapped.

### Loops and shades

| Rule | What's proved | What isn't |
|-|-|-|
| A loop is labeled impossible exactly when its steps along x, y and z don't all add up to zero. | All of it, and that each listed loop keeps to the beams and turns only at joints. | |
| The list has every loop once, or else says that it's short, and has loops that all the rest are combinations of. | If the figure has an impossible loop, the list has one, even when it's short. | The rest is tested, against trying every walk and by counting loops. That the search finds a way round each loop is checked on every call. |
| The ball goes round an impossible loop so that each lap ends lower. | Every impossible loop in the list runs in that direction. | That the ball laps it, and comes to rest on a possible loop, is tested. |
| Faces that point the same way share a shade. | The three directions have three different shades. | Which way each face points is tested against a ray caster. Each direction's faces are one SVG path, with one color. |

### Drawing, tapping, erasing and joining

| Rule | What's proved | What isn't |
|-|-|-|
| A stroke adds just the beams that it runs along on the sheet. It never removes a beam, parts a joint or joins beams that crossed. | All of it. | Whether a new beam joins or crosses is tested. |
| A chosen crossing survives later strokes. | It stays chosen, its beams keep their order, and no new beam covers the front one. | That a new beam passes behind all of them is tested. |
| At a crossing that nobody has chosen, the nearer beam is in front. | It's so after a stroke, erasing, Join, or a landing on other beams. A tap, a removal or a landing clear of the rest doesn't spoil it. | A figure from a link or from storage is shown as it was saved. |
| A crossing is said to cheat exactly when it shows the further beam in front. | All of it. | |
| Drawing over a beam brings it forward, just where the stroke goes straight through. | Where no beam is nearer than another, an old beam that the stroke passed along last is in front, unless the crossing was chosen. No beam overtakes another there unless it, or one joined to it, was drawn over. No crossing becomes chosen. | The rest of the order is tested: against a slow model, and by examples where one beam is nearer. |
| A drag that stays within a quarter of a step of old beams changes no beam, joint or loop's label, and one Undo gives back the figure. | A drag that's found to follow old beams becomes a stroke along old beams alone. Such a stroke leaves the beams, joints and loops the same. | That every such drag is found, and goes over the beams that the pointer followed, is tested on random figures. Undo is tested. |
| A side that's drawn within a quarter of a step of its line is never lost to a beam beside it. | Nothing. | It's tested on random sides between old beams, and on strokes that wind to and fro. |
| A stroke gets a notice exactly when it isn't joined at one of its own corners, or is partly off the sheet. | Which strokes get one, and that a closed stroke with no notice makes a loop. | |
| A tap sends the front beam behind another, and changes no beam, joint or other crossing. | All of it. | |
| Erasing removes just the beams asked for. The rest keep their joints, and a chosen crossing keeps its order while it's still a crossing. | All of it. | |
| Join joins all the beams of a crossing, or parts a joint whose beams all go straight on. It changes no beam, and no other joint or choice. | All of it. | The order of the parted beams is tested. |

### Arranging

| Rule | What's proved | What isn't |
|-|-|-|
| Moving, turning, mirroring or copying loses no beam. Within the held pieces, and within the resting ones, it parts no joint, joins no beams that crossed and changes no choice. | All of it, for each stage: picking up, moving and landing. A landing also adds no beam or choice. | That just the tapped pieces are held, move as far as was asked and leave nothing behind is tested. |
| A landing makes just the joints that "Arranging and joining" gives, and is refused only when it has to be. | The function that lands beams makes those joints, refuses only for the reasons given there, and names the right one. | Where held beams go in a crossing's order is tested. |
| A piece that lands clear of others keeps its loops' labels, and the same crossings cheat. | All of it, when everything that's held lands clear. | It's tested when another held piece meets something. |
| Pieces that are put down just as they were picked up change nothing. Nor do three turns, or two mirrors. | All of it, if the turns or mirrors are round one point. | That held pieces keep one such point is tested. |

### The side view, earlier drawings and links

| Rule | What's proved | What isn't |
|-|-|-|
| In the side view, separate pieces never touch, and are two steps or more apart wherever they cross. | The two steps at every crossing. | That they never touch, even at the broken ends of a gap, is tested. That some way to part them is found is checked on every call. |
| Separate pieces keep the front view's order there, whenever sliding them toward the eye can. | They do if sliding can keep the order of the whole figure, and stay clear of broken ends. | Which slides touch a broken end is tested. So is the whole order, once any part of the figure is a tangle that no sliding can keep. |
| Removing an earlier drawing takes just that one, and the rest keep their order. Putting it back lists it once. | All of it, for the saved list. | That it goes back to its old place is tested. |
| A link gives back its figure, and one whose code is cut short is refused. | A cut code is refused, wherever it's cut. | That a whole code gives back the figure and its choices, and that a changed character is caught, is tested. So are older links. |

Any rule that isn't in these tables is only tested, such as keeping a replaced drawing, or showing all
of a figure.

The side view could be slow on a figure that was built so that dozens of pieces graze broken ends. Weaves
that fill the sheet open in under a second.

## Snapping

Two rules hold for any figure. Between two reported positions, the pointer counts as going straight.

1. **A drag that stays within a quarter of a step of old beams' middle lines adds nothing.** It goes over
   the beams that the pointer followed, from the grid's point that's nearest to its start to the one
   that's nearest to its end.
2. **A steady side is never put onto a beam on the next line,** whether that's old or the stroke's own. A
   side is steady if the whole of it, from one corner or end to the next, is two steps or longer and
   stays within a quarter of a step of one ruled line. If the drag starts or stops on that side, that
   end isn't pulled across to the beam either. A corner is a turn of about 25° or more.

Beyond those, snapping is a forgiving guess. Rough triangles close, an end reaches a beam that's just
ahead, and going back along the same line takes steps away. So the rules have limits:

- Once any part of a drag leaves the old beams, all of it is guessed.
- A side that's shorter or shakier, or that drifts from line to line, can be taken for the beam beside
  it. If it's the way back of a narrow U, it then takes away the way out.
- A steady side can still move to a line that has no beam beside it, as it does to close a triangle.
- A new one-step jog or cut corner may be smoothed away. The keys draw those exactly.

## Drawing over a beam

Where a stroke goes straight through a crossing, along a beam that's already there, that beam comes to
the front, with any that's joined to it there. Those that it overtakes keep their order. If a stroke goes
through twice, its later pass is in front. It doesn't mark the crossing as chosen.

- **Two older rules come first.** A crossing that was chosen by hand stays just as it is. And in a piece
  that could be built, the nearer beam stays in front: it comes forward again, as far as it has to, even
  past a third beam. A tap still changes either kind of crossing.
- Starting, ending or turning at a crossing brings nothing forward. That includes a closed stroke that
  meets its start there in a straight line, and a stroke that leaves the sheet there.
- A beam that ends at a crossing comes forward if the stroke carries it on through, in either direction.
- A stroke's new beams are laid and joined before anything comes forward. So one that ends on a crossing
  joins the beam that was in front, even if the same stroke draws over the other.
- Going back takes a stroke's steps away, by the keys too, and a step that's gone brings nothing forward.
- A stroke that only goes over old beams changes no beam, joint or loop's label. If it changes the order,
  it's one step of Undo, which gives back the figure just as it was. If not, it adds no step.

## Arranging and joining

A piece is beams that are joined together. Held pieces act as one, and nothing is joined or stored until
they land. Each landing, removal, join or parting is one step of Undo.

- Pieces that are put down just as they were picked up change nothing. That goes by how they look, so it
  includes a triangle that has turned onto itself, and a copy that's left on its original.
- Where held and resting beams meet, those along one line become one, with the joints of both. Others join
  where one ends or turns, and cross where all go straight on or either side has a crossing already.
- Held beams start in front, even one that has become one with a resting beam. They go behind a resting
  crossing that was chosen, as far as their own chosen order lets them. The nearer-beam rule comes last.
- A landing is refused if it doesn't fit on the sheet, would join beams that only cross, or would change
  the order or the front beam of a chosen crossing. The notice is the first of those that applies.
- A choice between a held beam and a resting one is forgotten when they part.
- Turn and Mirror keep one point still: the grid's nearest to the middle of what was picked up.
- Once the pieces have been moved, turned or mirrored, a tap on a beam does nothing, even if they're
  back where they began. **Pick all** lands what's held, and then takes everything.
- Any drag moves the held pieces, wherever it starts. With nothing held, it picks up the piece that it
  starts on. A drag that's canceled, or becomes a pinch, puts them back where it found them.
- The keys' pen taps as it does in every tool, by Space twice. While pieces are held, the arrows, Page Up
  and Page Down carry them, even past the border. With Shift they move just the pen, to reach another piece.
- Until they land, the list of loops is that of the stored figure, and the ball is hidden while they're out
  of place. Pieces that can't land are faded, with a broken edge.
- Escape, Undo, Redo or another tab's change to the figure lets go. Changing tool, the side view, saving,
  a new sheet or another figure lands them first, or lets go with the notice if they can't land.
- Join makes a crossing a joint, and forgets its choice. It parts a joint only if every beam there goes
  straight on, into an unchosen crossing: z over y over x, and then the nearer-beam rule.

## Choices that the brief left open

- The grid is isometric paper turned by 15°, so that all three directions slant. It reaches 20 steps
  from its middle, and any part of a stroke beyond that is left out.
- Opening a figure, and **Show all**, center it with every beam and the whole label in view, clear of the
  bars, the hint and the zoom buttons. There's room for the label of any loop that's picked. Resizing the
  window doesn't fit it again.
- Down is into the page, so every beam slopes. An impossible loop may have climbs as well as its net
  drop, and the ball is helped over those. "Forever downhill" means that every lap ends lower.
- Beams join where one ends or turns, and cross where all go straight on. A loop never turns at a crossing.
  A new beam that ends on a crossing joins the one that its stroke turns onto, or else the front one.
  A stroke that turns from one beam of a crossing onto the other doesn't join them, so its loop stays open.
- When a stroke ends, one notice says if it turned at a crossing like that, and one if some of it was off
  the sheet, even if it added nothing. A closed stroke has a corner where it meets its start. The keys'
  pen stops at the border, so a keyed stroke is always all drawn.
- At a crossing that nobody has chosen, the nearer beam is in front if both are part of one piece that
  could be built, even if a third beam crosses there too. It comes forward just as far as it has to.
  Otherwise, or if they're equally near, the order stays as it was until a beam is drawn over, and a new
  beam starts in front.
- A crossing never changes a loop's label. If it shows the further beam in front, as in Escher's cube,
  the page says that it cheats. The side view shows true depth within a piece, whatever was chosen.
- In the side view, each separate piece slides toward the eye by whole steps, as far as it has to. It
  also keeps clear of the broken ends at another piece's gaps.
- Some pieces are woven over and under each other so that no sliding can keep their order. In such a
  tangle, **the piece that reaches higher on the page goes behind**, at every crossing. All other
  crossings between pieces keep their order. A tangle of dozens of long beams spreads out of view.
- A path that's keyed in isn't snapped. The keys' eraser takes just the beam that it steps along, or
  whatever it passes on a step over bare paper.
- Erasing one of a crossing's two beams forgets the choice that was made there.
- Every loop is listed, unless there are more than 64 or the search gets too long. The page then says
  so, and lists a set of loops that all the others are combinations of.
- A link, an example or a new sheet replaces the drawing in every tab of that browser. The drawing is
  then kept under **Examples**, as an earlier drawing. Undo lasts only until a reload. A link's colors
  replace yours too, and Undo doesn't bring those back.
- Each earlier drawing can be removed, for every tab, and the examples can't. That leaves the sheet and
  its Undo alone, and the rest in their order. For ten seconds, a notice offers to put it back at the
  number that it had. A removed drawing that's still on the sheet is kept again when it's replaced.
- The drawings are in the browser's ordinary storage. A killed browser can lose the last minute of
  drawing, and full storage can lose a replaced drawing, or one that was put back. The page says when a
  save fails.
- A link's code starts with its size and a checksum. An older link has neither, and still opens if its
  colors follow the code, which shows that its end wasn't lost. Other damage to one can go unnoticed.

## The code

It's all in site/src, and x.tests has the tests of x.stet.

| Part | Files |
|-|-|
| The figure | grid, stack, figure, sketch, examples, shelf |
| Arranging it | pose, hold, meeting, landing |
| Its loops | loops, survey, census, walks, wording |
| From a pointer to beams | paper, tracing, runs, sides, legs, snap, picking |
| From beams to a picture | facets, outline, picture, framing, materials, slides, spacing, sculpture, poster, link |
| The ball | ball, track |
| The page's state | studio, hand, arranging, keyboard, commands, camera, inspection, rolling, peek |
| Its views | app, header, saving, help, stage, toolbar, guides, held, labels, marble, side_view, panel, altimeter |

The first six rows have no vars or views. walks.stet never runs: it says what the claims mean by a
walk, "could be built", "nearer" and "cheats". The longer proofs are in site/src/proofs, and model.tests
and space.tests build a figure in space the slow way, for the tests to compare with.

The page uses Stet's look, icons, menus, dialog, toasts, tooltips, shortcuts, undo, gestures and zoom
buttons. It leaves extra/zoomable's frame, since a drag there pans and here it has to draw. It leaves
extra/data_table, since the loops are a list of buttons with nothing to sort or filter, and
extra/panes, since the report has one good width.
