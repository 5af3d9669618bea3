# Impossible Beam Brush

This is a web page for drawing impossible figures, such as Penrose's triangle. You draw rough strokes,
and they snap into shaded square beams. The page tells you which of their loops couldn't exist, and rolls
a ball round those, forever downhill.

Every beam runs along one of three directions in space, called x, y and z. The page looks at them from
just where one step along each of the three seems to bring you back to your start. So a loop can close on
the page although its steps along x, y and z don't all add up to zero. In space its ends would never meet,
and that's what makes it *impossible*.

## Draw your first figure

You need Stet, and Node 22.15 or later. Run this in the project's folder, and open http://127.0.0.1:8080.
Stet's pages are experimental, and this one has only been tried in Chromium.

    stet run --watch

1. Press **New sheet**. A dotted triangle appears.
2. Click once on the paper, so that the keys go to it.
3. Press Space to put the pen down.
4. Press the up arrow four times, Page Down four times, and the left arrow four times.
5. Press Space to lift the pen.

You've drawn four steps along each of x, y and z. The triangle is labeled "Impossible loop", a ball sets
off round it, and the report says:

> **This loop can't exist**
>
> A lap looks as if it ends where it began, but it's 12 steps further down.

Below that, the sums along x, y and z are each −4, since they're counted the way that the ball rolls. In
place of steps 2 to 5, you can drag once round the dotted triangle, and you'll get the same report.

Here is what to try next.

- **Tap a crossing**, or **draw over a beam**, to change which beam is in front.
- **Erase** takes beams away, and **Join** joins or parts them.
- **Arrange** picks up what you tap, to be dragged, turned, mirrored, copied or removed.
- **Pick a loop** in the list to see its sums and put the ball on it.
- **Side view** turns the figure in space, and shows the gap that an impossible loop hides.
- **Save** gives you an SVG, still or with the ball rolling, or a link.
- **Examples** has figures to start from, and then your own earlier drawings.
- Scroll or pinch to move and zoom, and press **Show all** to get the whole figure back in view.
- The **?** button lists the keys, which can erase, arrange and join as well as draw.

## What's proved, and what's only tested

The brief, SPEC.md, gives three rules.

1. **A loop is labeled impossible exactly when its steps along x, y and z don't all add up to zero.** This
   is proved, and so is that each listed loop keeps to the beams and turns only where they're joined.
2. **Faces that point the same way share a shade.** It's proved that the three directions have three
   different shades. Each direction's faces are one SVG path, with one color. Which way each face points
   is only tested, against a ray caster.
3. **A crossing that you've chosen by tapping survives later strokes.** It's proved that it stays chosen,
   that its beams keep their order, and that no new beam covers the front one. That a new beam passes
   behind all of them is only tested.

Most of what drawing, tapping, erasing, joining and arranging do to a figure is proved too. The proofs are
about the functions that change a figure or judge it, so they all leave three gaps.

- **Where the pointer went is only tested.** A rule about a stroke is proved once it's on the grid.
- **The page is only tested.** That means what a tap, a drag or a key picks, the preview, Undo, and all
  that's shown, stored or saved, including the ball and the side view's picture.
- **No proof rules out a panic or an endless search.** They also assume that a step on the grid doesn't
  overflow, which it can't anywhere near the sheet.

## The other rules

**Each rule here is only tested, unless it says that it's proved.** They use these words.

- Where beams meet, they're either joined, in a *joint*, or pass each other, in a *crossing*.
- A crossing is *chosen* once it has been tapped.
- A *piece* is beams that are joined together. It *could be built* if none of its loops is impossible, and
  only then is one of its beams really *nearer* than another.

### The sheet and the view

- The grid is isometric paper turned by 15°, so that all three directions slant. The sheet reaches 20 steps
  from its middle.
- Opening a figure, and **Show all**, center it with every beam and the whole label in view, clear of the
  bars, the hint and the zoom buttons. There's room for the label of any loop that's picked. Resizing the
  window doesn't fit it again.

### Loops and the ball

- A loop never turns at a crossing, and a crossing's order never changes a loop's label.
- The list has every loop once, unless there are more than 64 or the search gets too long. The page then
  says so, and lists loops that all the others are combinations of. *It's proved that if the figure has an
  impossible loop, the list has one, even when it's short. The rest is tested against trying every walk,
  and by counting loops. That the search finds a way round each loop is checked on every call.*
- Down is into the page, so every beam slopes. The ball goes round an impossible loop so that each lap ends
  lower, which is what "forever downhill" means, and it's helped over any climbs on the way. It comes to
  rest on a possible loop. *It's proved that every impossible loop in the list runs in that direction.*

### Snapping a drag to the grid

Snapping is a forgiving guess. Rough triangles close, and an end reaches a beam that's just ahead. Between
two reported positions, the pointer counts as going straight. Two rules hold for any figure.

1. **A drag that stays within a quarter of a step of old beams' middle lines adds nothing.** It goes over
   the beams that the pointer followed, from the grid's point that's nearest to its start to the one that's
   nearest to its end. *It's proved that a drag that's found to follow old beams becomes a stroke along old
   beams alone. Finding it, and which beams it goes over, are tested on random figures.*
2. **A steady side is never put onto a beam on the next line,** whether that's old or the stroke's own. A
   side is steady if the whole of it, from one corner or end to the next, is two steps or longer and stays
   within a quarter of a step of one ruled line. If the drag starts or stops on that side, that end isn't
   pulled across to the beam either. A corner is a turn of about 25° or more. *This is tested on random
   sides between old beams, and on strokes that wind to and fro.*

Those rules have limits, which are deliberate.

- Once any part of a drag leaves the old beams, all of it is guessed.
- A side that's shorter or shakier, or that drifts from line to line, can be taken for the beam beside it.
  If it's the way back of a narrow U, it then takes away the way out.
- A steady side can still move to a line that has no beam beside it, as it does to close a triangle.
- A new one-step jog or cut corner may be smoothed away. The keys draw those exactly, since a path that's
  keyed in isn't snapped.

### Drawing a stroke

- A stroke adds just the beams that it runs along, apart from any part that's off the sheet. It never
  removes a beam, parts a joint or joins beams that crossed. *This is proved.*
- Going back along the same line takes a stroke's steps away, by the keys too.
- Beams join where one ends or turns, and cross where all go straight on. A new beam that ends on a
  crossing joins the one that its stroke turns onto, or else the one that was in front before the stroke.
  A stroke that turns from one beam of a crossing onto the other doesn't join them, so its loop stays open.
- When a stroke ends, it gets one notice exactly when it isn't joined at one of its own corners, and one
  exactly when it's partly off the sheet, even if it added nothing. A closed stroke has a corner where it
  meets its start. *It's proved which strokes get a notice, and that a closed stroke with none makes a loop.*
- The keys' pen stops at the border, so a keyed stroke is always all drawn.

### Which beam is in front

Three things decide a crossing's order, and each outranks those after it.

1. **A choice.** A tap sends the front beam behind another and makes the crossing chosen, whatever decided
   it before. It changes no beam, joint or other crossing. *This is proved.*
2. **The nearer beam.** At a crossing that nobody has chosen, a beam is in front of any that it's nearer
   than, even if a third beam crosses there too. It comes forward just as far as it has to, past the third
   if need be. *It's proved that the nearer beam is in front after a stroke, erasing, Join, or a landing on
   other beams, and that a tap, a removal or a landing clear of the rest doesn't spoil that.* A figure from
   a link or from storage is shown as it was saved.
3. **What was drawn last.** Otherwise, as when beams are equally near, a new beam starts in front, and the
   order then stays as it is until a beam is drawn over.

The page says that a crossing *cheats* exactly when it shows the further beam in front, as Escher's cube
does. *This is proved.*

### Drawing over a beam

- Where a stroke goes straight through a crossing, along a beam that's already there, that beam comes to
  the front, with any that's joined to it there. Those that it overtakes keep their order. If the stroke
  goes through twice, its later pass is in front. The crossing doesn't become chosen.
- Starting, ending or turning at a crossing brings nothing forward. That includes a closed stroke that
  meets its start there in a straight line, and a stroke that leaves the sheet there.
- A beam that ends at a crossing comes forward if the stroke carries it on through, in either direction.
- A stroke's new beams are laid and joined before anything comes forward, so drawing over one beam of a
  crossing doesn't change which one the same stroke joins there.
- A step that was taken away by going back brings nothing forward, so rubbing to and fro may do nothing.
- A stroke that only goes over old beams changes no beam, joint or loop's label. *This is proved.* If it
  changes the order, it's one step of Undo, which gives back the figure just as it was. If not, it adds no
  step.

*Where no beam is nearer than another, it's proved that an old beam that the stroke passed along last is in
front, unless the crossing was chosen, and that no beam overtakes another unless it, or one joined to it,
was drawn over. It's also proved that no crossing becomes chosen. The rest of the order is tested against a
slow model, and by examples where one beam is nearer.*

### Erasing and joining

- Erasing removes just the beams asked for, and the rest keep their joints. A chosen crossing keeps its
  order while it's still a crossing, and its choice is forgotten once it isn't. *This is proved.*
- The keys' eraser takes just the beam that it steps along, or whatever it passes on a step over bare paper.
- **Join** marks each crossing with a ring, and a tap there joins all its beams and forgets its choice. A
  joint whose beams all go straight on has a dot, and a tap parts it into an unchosen crossing. Join changes
  no beam, and no other joint or choice. *What the tap does is proved.*
- Parted beams start with z over y over x. Each join or parting is one step of Undo.

### Arranging

Held pieces act as one, and nothing is joined or stored until they land. Each landing or removal is one
step of Undo.

- Moving, turning, mirroring or copying loses no beam. Within the held pieces, and within the resting ones,
  it parts no joint, joins no beams that crossed and changes no choice. *This is proved for each stage:
  picking up, moving and landing. So is that a landing adds no beam or choice. That just the tapped pieces
  are held, move as far as was asked and leave nothing behind is tested.*
- Any drag moves the held pieces, wherever it starts. With nothing held, it picks up the piece that it
  starts on. A drag that's canceled, or becomes a pinch, puts them back where it found them.
- Turn and Mirror keep one point still, which is the grid's nearest to the middle of what was picked up.
- Once the pieces have been moved, turned or mirrored, a tap on a beam does nothing, even if they're back
  where they began. **Pick all** lands what's held, and then takes everything.
- The keys' pen taps as it does in every tool, by Space twice. While pieces are held, the arrows, Page Up
  and Page Down carry them, even past the border. With Shift they move just the pen, to reach another piece.
- Until they land, the list of loops is that of the stored figure, and the ball is hidden while they're out
  of place. Pieces that can't land are faded, with a broken edge.
- Escape, Undo, Redo or another tab's change to the figure lets go. Changing tool, the side view, saving, a
  new sheet or another figure lands them first, or lets go with the notice if they can't land.

### Landing

- Pieces that are put down just as they were picked up change nothing. That goes by how they look, so it
  includes three turns, two mirrors, a triangle that has turned onto itself, and a copy that's left on its
  original. *This is proved, if the turns or mirrors are round one point. That held pieces keep one such
  point is tested.*
- Where held and resting beams meet, those along one line become one, with the joints of both. Others join
  where one ends or turns, and cross where all go straight on or either side has a crossing already. *It's
  proved that a landing makes just those joints.*
- Held beams start in front, even one that has become one with a resting beam. They go behind a resting
  crossing that was chosen, as far as their own chosen order lets them. The nearer-beam rule comes last.
- A landing is refused only if it doesn't fit on the sheet, would join beams that only cross, or would
  change the order or the front beam of a chosen crossing. The notice is the first of those that applies.
  *It's proved that the function that lands beams refuses only for those reasons, and names the right one.*
- A choice between a held beam and a resting one is forgotten when they part.
- A piece that lands clear of others keeps its loops' labels, and the same crossings cheat. *This is proved
  when everything that's held lands clear, and tested when another held piece meets something.*

### The side view

- It shows true depth within a piece, whatever was chosen.
- Each separate piece slides toward the eye by whole steps, as far as it has to. Pieces never touch, even
  at the broken ends of a gap, and are two steps or more apart wherever they cross. *The two steps are
  proved. That some way to part them is found is checked on every call.*
- Separate pieces keep the front view's order, whenever sliding can. *This is proved if sliding can keep
  the order of the whole figure, and stay clear of broken ends. Which slides touch a broken end is tested,
  and so is the whole order once the figure has a tangle.*
- In a *tangle*, pieces are woven over and under each other so that no sliding can keep their order. There
  the piece that reaches higher on the page goes behind, at every crossing. All other crossings between
  pieces keep their order. A tangle of dozens of long beams spreads out of view.
- Weaves that fill the sheet open in under a second. It could be slow on a figure that was built so that
  dozens of pieces graze broken ends.

### Keeping drawings, and links

- The browser keeps your drawing, in its ordinary storage. A killed browser can lose the last minute of
  drawing, and full storage can lose a replaced drawing, or one that was put back. The page says when a
  save fails. Undo lasts only until a reload.
- A link, an example or a new sheet replaces the drawing in every tab of that browser. The drawing is then
  kept under **Examples**, as an earlier drawing. A link's colors replace yours too, and Undo doesn't bring
  those back.
- The bin beside an earlier drawing removes just that one, for every tab, and the rest keep their order.
  That leaves the sheet and its Undo alone, and the examples can't be removed. For ten seconds a notice
  offers to **Put it back**, which lists it once, at the number that it had. *It's proved, for the saved
  list, that just that one goes, that the rest keep their order, and that it comes back once.*
- By keys, the arrows reach the bin, and F8 reaches **Put it back**.
- A removed drawing that's still on the sheet is kept again when it's replaced.
- A link gives back its figure and its choices. Its code starts with its size and a checksum, so one that's
  cut short, or has a character changed, is refused. *It's proved that a cut code is refused, wherever it's
  cut.*
- An older link has no size or checksum, and still opens if its colors follow the code, which shows that its
  end wasn't lost. Other damage to one can go unnoticed.

## The code

    stet test           # runs the tests, some of them in Chromium
    stet prove          # proves the claims
    stet release        # writes the site to site/dist

It's all in site/src.

| Part | Files |
|-|-|
| The figure | grid, stack, strokes, figure, sketch, examples, shelf |
| Its operations, in figure/ | drawing, laying, bringing_forward, corners, flipping, joining, erasing, settling |
| Arranging it | pose, hold, meeting, landing |
| Its loops | loops, survey, census, walks, wording |
| From a pointer to beams | paper, picking, snap, tracing, sampling, sides, cutting, runs, ends, guessing, legs |
| From beams to a picture | facets, outline, picture, label_place, framing, materials, slides, spacing, sculpture, poster, link |
| The ball | ball, track |
| The page's state | studio, hand, arranging, keyboard, commands, camera, inspection, rolling, peek |
| Its views | app, header, saving, help, stage, toolbar, guides, held, labels, marble, side_view, panel, altimeter |

The last two rows have all the vars and views. The top of snap.stet explains the stages of snapping.
walks.stet never runs: it says what the claims mean by a walk, "could be built", "nearer" and "cheats". Most
of the longer proofs are in site/src/proofs.

The tests of x.stet are in x.tests. These test files stand alone.

| What they hold | Files |
|-|-|
| Page tests that span several files | dragging, drawing_over, joining, notices |
| Steps that work the page | driver |
| What tests start from | fixtures has the usual figures, helpers makes random ones, and trails makes a pointer's trails |
| Slow models to compare with | model, space |

The page uses Stet's look, icons, menus, dialog, toasts, tooltips, shortcuts, undo, gestures and zoom
buttons. It leaves extra/zoomable's frame, since a drag there pans and here it has to draw. It leaves
extra/data_table, since the loops are a list of buttons with nothing to sort or filter, and
extra/panes, since the report has one good width.
