# Impossible Beam Brush

A web page for drawing impossible figures. Rough strokes snap into shaded square beams, the page
says which of their loops couldn't exist, and a ball rolls round those forever downhill.

It's written in Stet, whose pages are experimental. It has only been tried in Chromium.

    stet run --watch    # serves it at http://127.0.0.1:8080, and needs Node 22.15 or later
    stet test           # runs the tests, some of them in Chromium
    stet prove          # proves the claims
    stet release        # writes the site to site/dist

## Using it

- **Drag** to draw. Bring a stroke back to its start to close a loop.
- **Draw over a beam** to bring it forward at the crossings that you go through.
- **Tap a crossing** to change which beam is in front.
- **Arrange** picks up the pieces that you tap, to be dragged, turned, mirrored, copied or removed.
- **Join** joins the beams of a crossing, which has a ring, or parts those of a joint, which has a dot.
- **Pick a loop** in the list to see its sums and put the ball on it.
- **Side view** turns the figure in space, and shows the gap that an impossible loop hides.
- **Save** gives an SVG, still or with the ball rolling, or a link. The browser keeps your drawing too.
- **Examples** has figures to start from, and then your own earlier drawings. The bin beside one
  removes it. By keys, the arrows reach the bin, and F8 reaches the notice's **Put it back**.
- Scroll or pinch to move and zoom. The **?** button lists the keys, which can draw, arrange and join as well.

## The rules

| Rule | How it's checked |
|-|-|
| A loop is labeled impossible exactly when its whole-number steps along x, y and z don't all add up to zero. | **Proved** for the function that decides, which adds up only the depth. It's also **proved** that each listed loop keeps to the beams and turns only at joints. The proofs would let a figure whose loops all add up list none of them. That a full list has every loop just once is tested against trying every walk, and the labels are read back from the page. |
| If every listed loop adds up, so does every loop of the figure, even when the list is short. | **Proved** for the list, if it's made at all: that each search finds some way home is checked on every call. The headline's words are read back from the page. |
| Any other loop is a combination of those in a short list. | Only tested, on random figures and tangles, by counting independent loops against Euler's formula. |
| A crossing chosen by hand survives later strokes. | **Proved:** after any stroke, the crossing is still marked as chosen, each beam that was in front of another there still is, and no beam, old or new, covers the front one. That a new beam which passes through goes behind them all, and that the choice survives a reload or a link, is tested. |
| A crossing that nobody has chosen shows the nearer beam in front, in a piece that could be built. | **Proved** after any stroke, erasing, join or parting, or a landing that meets other beams, and a tap keeps it so. A landing clear of the rest, or a removal, reorders nothing. A figure from a link or the browser's storage is shown as it was saved. That the picture follows this order is tested against a ray caster. |
| A crossing is said to cheat exactly when it shows the further of two beams in front, in a piece that could be built. | **Proved** for the function that finds them, in terms of every walk along the beams. The count is read back from the page. |
| Faces that point the same way share a shade. | All such faces are one SVG path, whose color comes from its axis alone. That the three shades differ is **proved**. Which way each face points is tested against a ray caster, for all 63 joints and for random figures that could be built. |
| A stroke adds just the beams that it runs along on the sheet, and never removes a beam, parts a joint or joins two beams that crossed. | **Proved** for a stroke that has been snapped. Snapping, whether a new beam joins or crosses, and that a stroke is joined at its own corners, are tested. |
| Drawing over a beam brings it forward, just where the stroke goes straight through. | **Proved** for a stroke that has been snapped, at each point where no beam is really nearer than another: if its last pass straight through is along an old beam, that beam is in front unless the crossing was chosen. And no beam overtakes another there, unless the stroke went straight through along it or one that's joined to it. It's also **proved** that no crossing becomes chosen. The whole order, with earlier passes and new beams, is tested against a slow model. The order beside a nearer beam, and what the page, the ball, the side view, saved pictures and links then show, are tested by examples. |
| A stroke that only goes over old beams changes no beam, joint or loop's label, and one Undo gives back the figure. | **Proved** that the beams and joints are the same, and that just the same walks are loops, whose steps alone decide a label. That the page lists the same loops, that one Undo gives back the figure, and that a stroke which changes nothing adds no step, is tested. |
| A stroke that isn't joined at one of its own corners, or isn't all drawn, says so, and no other stroke does. | **Proved** for the two functions that decide, given a stroke that has been snapped. It's also **proved** that a closed stroke which neither finds fault with is a way round the figure. That the page shows their notices, once each and only when a stroke ends, is tested by pointer and by keys. |
| Erasing removes just the beams asked for. Those that are left keep their joints, and a chosen crossing keeps its order for as long as it's a crossing. | **Proved.** Finding the beam under the eraser is tested. |
| A tap sends the front beam behind another, and changes no beam, joint or other crossing. | **Proved.** Finding the crossing under the pointer is tested. |
| Moving, turning, mirroring or copying never loses a held or resting beam, parts a joint, joins beams that crossed, or changes a choice within either side. | **Proved** for each stage: picking up takes whole pieces and loses none, the moved beams are the same figure in a new pose, and a landing keeps both sides and adds no beam or choice. That a tap or a drag picks the right piece and moves it as far as was asked, and that the page stores what landed, is tested. |
| A landing has just the joints that the rules below give, and is refused only when it has to be. | **Proved,** with which refusal is given. A chosen crossing is the reason only if no order at all would keep both sides' choices. Where held beams go in a crossing's order is tested by examples, and the notices are read back from the page. |
| A piece that lands clear of others keeps every loop's label, and the same crossings cheat. | **Proved** when all that's held lands clear: each of its loops is still one, with the same sum, and any two of its beams that cross cheat just if they did. That the page's list and count agree is tested. So is a piece that lands clear while another that's held meets something. |
| Pieces that are put down just as they were picked up change nothing. Three turns, or two mirrors, give back just what was held. | Both are **proved,** the second for turns round one point. That the held pieces keep that point, and that there's no new step of Undo, is tested. |
| Join changes the joints at just the tapped point. | **Proved,** and that it changes no beam and no other choice, joins all of a crossing, and parts a joint just if every beam there goes straight on. The order of parted beams, the marks, and finding the point under the pointer are tested. |
| An impossible loop is turned so that each lap ends lower than it began. | **Proved** for every loop in the page's list, after it has been moved to start from its top. That the page puts the ball on one of those, and that the ball laps it, or comes to rest on a possible loop, is tested. |
| In the side view, separate pieces never touch, and are two steps or more apart wherever they cross. They keep the front view's order whenever sliding them can. | **Proved** for the slides that are chosen: the two steps at every crossing, and that the order is kept if any slides keep it without grazing a broken end. That some slides are always found is checked on every call. Which slides graze, the rule for a tangle, and that the picture has those depths are tested, by reading its faces back and trying every slide on whole cubes. |
| Removing an earlier drawing takes just that one, and the rest keep their order. Putting it back lists it once. | **Proved** for the saved list of codes. That each bin has its own drawing's code, and what other tabs and a reload then show, is tested. |
| A link whose code is cut short is refused. | **Proved** for every figure's code, wherever it's cut. That a whole code gives its figure back, that a changed character is caught, and that the page says so and keeps your drawing, is tested. So are older links. |

Everything else is only tested: snapping, the keys, undo, keeping a replaced drawing, landing or
letting go before another command, the side view's picture, saved files, and what the page shows.

The proofs are about calls that return, so none of them rules out a panic or an endless search. They
assume that a step or a move on the grid doesn't overflow, which it can't anywhere near the sheet.
The side view's search tries both sides of each broken end that it grazes, so a figure that was built to
graze dozens could make it slow. Weaves that fill the sheet open in under a second.

## Drawing over a beam

Where a stroke goes straight through a crossing, along a beam that's already there, that beam comes to
the front, with any that's joined to it there. Those that it overtakes keep their order. If a stroke goes
through twice, its later pass is in front. It doesn't mark the crossing as chosen.

- **Two older rules come first.** A crossing that was chosen by hand stays just as it is. And in a piece
  that could be built, the nearer beam stays in front: it comes forward again, as far as it has to, even
  past a third beam. A tap still changes either kind of crossing.
- Starting, ending or turning at a crossing brings nothing forward. That includes a closed stroke that
  meets its start there in a straight line, and a stroke that leaves the sheet there.
- A beam that ends at a crossing comes forward if the stroke carries it on through, in either direction.
- A stroke's new beams are laid and joined before anything comes forward. So one that ends on a crossing
  joins the beam that was in front, even if the same stroke draws over the other.
- A stroke that only goes over old beams changes no beam, joint or loop's label. If it changes the order,
  it's one step of Undo, which gives back the figure just as it was. If not, it adds no step.

## Arranging and joining

A piece is beams that are joined together. Held pieces act as one, and nothing is joined or stored until
they land. Each landing, removal, join or parting is one step of Undo.

- Pieces that are put down just as they were picked up change nothing. That goes by how they look, so it
  includes a triangle that has turned onto itself, and a copy that's left on its original.
- Where held and resting beams meet, those along one line become one, with the joints of both. Others join
  where one ends or turns, and cross where all go straight on or either side has a crossing already.
- Held beams start in front, even one that has become one with a resting beam. They go behind a resting
  crossing that was chosen, as far as their own chosen order lets them. The nearer-beam rule comes last.
- A landing is refused if it doesn't fit on the sheet, would join beams that only cross, or would change
  the order or the front beam of a chosen crossing. The notice is the first of those that applies.
- A choice between a held beam and a resting one is forgotten when they part.
- Turn and Mirror keep one point still: the grid's nearest to the middle of what was picked up.
- Once the pieces have been moved, turned or mirrored, a tap on a beam does nothing, even if they're
  back where they began. **Pick all** lands what's held, and then takes everything.
- Any drag moves the held pieces, wherever it starts. With nothing held, it picks up the piece that it
  starts on. A drag that's canceled, or becomes a pinch, puts them back where it found them.
- The keys' pen taps as it does in every tool, by Space twice. While pieces are held, the arrows, Page Up
  and Page Down carry them, even past the border. With Shift they move just the pen, to reach another piece.
- Until they land, the list of loops is that of the stored figure, and the ball is hidden while they're out
  of place. Pieces that can't land are faded, with a broken edge.
- Escape, Undo, Redo or another tab's change to the figure lets go. Changing tool, the side view, saving,
  a new sheet or another figure lands them first, or lets go with the notice if they can't land.
- Join makes a crossing a joint, and forgets its choice. It parts a joint only if every beam there goes
  straight on, into an unchosen crossing: z over y over x, and then the nearer-beam rule.

## Choices that the brief left open

- The grid is isometric paper turned by 15°, so that all three directions slant. It reaches 20 steps
  from its middle, and any part of a stroke beyond that is left out.
- Down is into the page, so every beam slopes. An impossible loop may have climbs as well as its net
  drop, and the ball is helped over those. "Forever downhill" means that every lap ends lower.
- Beams join where one ends or turns, and cross where all go straight on. A loop never turns at a crossing.
  A new beam that ends on a crossing joins the one that its stroke turns onto, or else the front one.
  A stroke that turns from one beam of a crossing onto the other doesn't join them, so its loop stays open.
- When a stroke ends, one notice says if it turned at a crossing like that, and one if some of it was off
  the sheet, even if it added nothing. A closed stroke has a corner where it meets its start. The keys'
  pen stops at the border, so a keyed stroke is always all drawn.
- At a crossing that nobody has chosen, the nearer beam is in front if both are part of one piece that
  could be built, even if a third beam crosses there too. It comes forward just as far as it has to.
  Otherwise, or if they're equally near, the order stays as it was until a beam is drawn over, and a new
  beam starts in front.
- A crossing never changes a loop's label. If it shows the further beam in front, as in Escher's cube,
  the page says that it cheats. The side view shows true depth within a piece, whatever was chosen.
- In the side view, each separate piece slides toward the eye by whole steps, as far as it has to. It
  also keeps clear of the broken ends at another piece's gaps.
- Some pieces are woven over and under each other so that no sliding can keep their order. In such a
  tangle, **the piece that reaches higher on the page goes behind**, at every crossing. All other
  crossings between pieces keep their order. A tangle of dozens of long beams spreads out of view.
- A path that's keyed in isn't snapped. The keys' eraser takes just the beam that it steps along, or
  whatever it passes on a step over bare paper.
- Erasing one of a crossing's two beams forgets the choice that was made there.
- Every loop is listed, unless there are more than 64 or the search gets too long. The page then says
  so, and lists a set of loops that all the others are combinations of.
- A link, an example or a new sheet replaces the drawing in every tab of that browser. The drawing is
  then kept under **Examples**, as an earlier drawing. Undo lasts only until a reload. A link's colors
  replace yours too, and Undo doesn't bring those back.
- Each earlier drawing can be removed, for every tab, and the examples can't. That leaves the sheet and
  its Undo alone, and the rest in their order. For ten seconds, a notice offers to put it back at the
  number that it had. A removed drawing that's still on the sheet is kept again when it's replaced.
- The drawings are in the browser's ordinary storage. A killed browser can lose the last minute of
  drawing, and full storage can lose a replaced drawing, or one that was put back. The page says when a
  save fails.
- A link's code starts with its size and a checksum. An older link has neither, and still opens if its
  colors follow the code, which shows that its end wasn't lost. Other damage to one can go unnoticed.

## The code

It's all in site/src, and x.tests has the tests of x.stet.

| Part | Files |
|-|-|
| The figure | grid, stack, figure, sketch, examples, shelf |
| Arranging it | pose, hold, meeting, landing |
| Its loops | loops, survey, census, walks, wording |
| From a pointer to beams | paper, runs, snap, picking |
| From beams to a picture | facets, outline, picture, materials, slides, spacing, sculpture, poster, link |
| The ball | ball, track |
| The page's state | studio, hand, arranging, keyboard, commands, camera, inspection, rolling, peek |
| Its views | app, header, saving, help, stage, toolbar, guides, held, labels, marble, side_view, panel, altimeter |

The first six rows have no vars or views. walks.stet never runs: it says what the claims mean by a
walk, "could be built", "nearer" and "cheats". The longer proofs are in site/src/proofs, and model.tests
and space.tests build a figure in space the slow way, for the tests to compare with.

The page uses Stet's look, icons, menus, dialog, toasts, tooltips, shortcuts, undo, gestures and zoom
buttons. It leaves extra/zoomable's frame, since a drag there pans and here it has to draw. It leaves
extra/data_table, since the loops are a list of buttons with nothing to sort or filter, and
extra/panes, since the report has one good width.
