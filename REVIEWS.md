# Reviews

## 2027-01-09, of 896144d

A stroke is written as in the ticket, by its starting grid point and its runs. Each case starts on a new
sheet, and was seen in Chromium.

**What I tried.** Thousands of exact and shaky pointer trails along old beams, through the snapping. Six
random sessions on the page, of strokes, taps, erasing, joining, turning and mirroring, with Undo and
Redo after each change, and the headline and the nearer-beam rule checked against the slow model.
Replacing a drawing, reloading and getting it back. A loop of 1,280 steps and two full sheets, through a
link, saving, the side view, Arrange and a reload. The side view's search on 4,500 random heaps of
triangles, which never got slow. Nearly full storage, and a damaged older link. No proved claim failed.
I didn't try touch or two tabs beyond reading their code, or any other browser.

### Bugs

Both break the ticket's rule, which README.md repeats: "A stroke that only goes over old beams changes no
beam, no joint and no loop's label." In both, the pointer never leaves the middle of an old beam. There's
no notice, and one Undo gives the figure back.

1. **Going round a triangle from just past a corner adds a beam where the pointer never went.**
   - Input: the ticket's case 3. Draw "+x6 +y6 +z6" from (-4, -2), and "-x6 -y6 -z6" from (4, 2). Press
     the mouse on the first triangle at (-3.4, -2), which is 0.6 of a step past its corner. Drag straight
     to (2, -2), to (2, 4) and to the corner (-4, -2), and let go.
   - Right answer: the first triangle is in front at all six crossings, there's no new beam, and the page
     still says "2 of 2 loops can't exist".
   - What it did: it added a beam of five steps from (2, 3) to (-3, -2), beside the third side, and left
     that side behind. There are eight crossings, and the page says "4 of 4 loops can't exist".
   - A hand can easily do this. With a wobble that stays well inside the beam, and a start from 0.55 to 1
     step past the corner, 76 to 100 of every 100 trails gained beams.
2. **Going over a corner that's cut off by one step fills the corner in, and makes an impossible loop.**
   - Input: draw "+x3" from (-3, -3), "-z1" from (0, -3) and "+y3" from (1, -2). The page says "No loops
     yet". Then go over all three in one drag, as "+x3 -z1 +y3" from (-3, -3).
   - Right answer: nothing changes, and there's no step of Undo.
   - What it did: it added two beams of one step, which meet at (1, -3), and says "This loop can't exist".

### For the owner to decide

These look deliberate, and README.md names all but the first. Each could still surprise someone.

- **Rubbing to and fro over a crossing does nothing.** On the ticket's cross, "+x4 -x3" from (-2, 0) leaves
  y in front, by mouse or by keys, though it goes through twice. Going back takes a stroke's steps away,
  which the help doesn't say either. Should it still bring an old beam forward?
- **Drawing over a beam can silently do nothing,** at a chosen crossing or under a nearer beam. Open the
  Woven star and draw "-x6 -y6 -z6" from (4, 2): nothing changes, since the example comes with three
  crossings chosen. Should there be a notice?
- **A beam that wasn't drawn over can overtake another.** Draw "+x2 -z1 -x2 -y3" from (-1, 0) and "+z4"
  from (2, 2), so that z is over x, which is over y. Draw "-y3" from (0, 1): x is over y, which is over z.
  The ticket says that the overtaken beams, x and z, keep their order.
- **The side view doesn't follow the new order within one piece.** In the ticket's case 6, it's the same
  picture before and after x is brought forward. The ticket says that it follows.
- **Nearly full storage loses a replaced drawing.** With room for only a few more characters, New sheet
  says "Your changes couldn't be saved on this device", but does store the empty sheet. After a reload the
  drawing is neither on the sheet nor under Examples. Should it refuse to replace what it can't keep?
- **Twelve loops can be "too many ways round to list".** A row of 12 triangles, "+x2 +y2 +z2" from
  (-12, 0), (-10, 0) and so on, has just 12 loops. The page says "At least 12 loops can't exist".
- **An older link that's damaged can open as another figure.** Penrose's triangle, without the first 16
  characters of its code, opens as "No loops yet", with no warning of damage.

## 2027-01-09, second review, of d405b4b

The code is the same as in the review above, so its two bugs still stand. The notation is the same too.
Each case starts on a new sheet, and was seen in the released page in Chromium.

**What I tried.** Mostly what that review left. Touch at 390 wide, and the layout at five more sizes. 700
random moves by finger and keys, with pinches, canceled touches and a second tab drawing in mid-stroke:
nothing panicked, no pinch or cancel changed the figure, and the tabs always agreed. A frozen tab, Back
after a link, blocked storage, and 300 earlier drawings. Shortcuts while the help or a menu is open, and
letting go outside the sheet. A saved rolling picture, a scribble of 3,000 moves, and a loop of 2,268
steps. All of those worked. Then new strokes and more shapes through the snapping, which is where the
bugs are. I tried no other browser, and no real touch screen.

### Bugs

A beam reaches 0.29 of a step to each side of its line. In all three, the pointer stays within 0.2 of a
step of the line, and there's no notice. The rates are from 100 simulated trails with a smooth wobble.

1. **A narrow U vanishes, whole or in part.**
   - Input: press at (-3, 0). Drag straight to (3, 0), to (3, 1.2) and to (-3, 0.8), and let go. A finger
     does the same as the mouse.
   - Right answer: "+x6 +y1 -x6" from (-3, 0), which is what an exact trail gives. SPEC.md says that each
     rough stroke snaps to the grid and becomes a beam.
   - What it did: it drew nothing at all, from a stroke of 13 steps. With a wobble of up to a sixth of a
     step, 45 of 100 trails of this U drew nothing.
   - A shorter U loses most of itself. Drag exactly from (-3, 0) to (3, 0) and (3, 1), and end at
     (0.4, 0.8). That should be "+x6 +y1 -x3", and it drew just "+x3".
   - It spoils drawing over, too. Draw the long U exactly, and "+y5" from (0, -2) across it. The first
     trail above goes straight through both crossings, along the U, and brings neither forward.
2. **Going over a jog of one step adds beams beside it, and makes a loop.**
   - Input: draw "+x2 -z1 +x3" from (-3, 0). Go over it from (-3, 0) to (-1, 0.1), to (0, 0.9) and to
     (3, 1). That misses each corner by a tenth of a step, or about 7 pixels.
   - Right answer: nothing changes. The ticket says: "A stroke that only goes over old beams changes no
     beam, no joint and no loop's label."
   - What it did: it added "+x3 -z1" from (-1, 0), where the pointer never went, and "No loops yet" became
     "This loop could exist". One Undo gives the figure back.
   - On the stairs "+x2 -z1 +x2 -z1 +x2", a wobble of up to a tenth of a step added beams in 38 of 100.
3. **Going over a loop that was left open closes it.**
   - Input: draw "+x5 +y5 +z4" from (-3, -2), a triangle with a gap of one step. Go over it from end to
     end, through (-3, -2), (-2, -2.2), (1, -1.8), (2, -2), (2.2, -1), (1.8, 2), (2, 3), (0.8, 2),
     (-0.8, 0) and (-2, -1). The pointer never enters the gap.
   - Right answer: nothing changes, by the same rule of the ticket.
   - What it did: it filled the gap, and "No loops yet" became "This loop can't exist". One Undo gives the
     figure back.
   - On "+x4 +y4 +z3", a wobble of up to a sixth of a step added beams in 48 of 100.

### For the owner to decide

- **A new beam beside an old one can be taken for drawing over it.** On the ticket's cross, drag from
  (-1.6, 0.8) to (2.4, 0.8). That's 0.17 of a step from the next line, and well clear of the x beam, but
  it adds nothing and brings x forward. The pull toward beams is deliberate. Should it reach that far?
- **Notices for removed drawings can't be told apart.** Remove the first earlier drawing three times
  running. All three notices say "Earlier drawing 1 was removed.", so "Put it back" is a guess.
- **A tap just after a quick drag can be lost.** With simulated touch, flick a piece with Arrange and tap
  Copy within 0.6 of a second: nothing happens. It works after 1.5 seconds, or if the finger stops before
  it lifts. A bare test page lost the tap too, so it comes from Chromium. It's worth trying on a phone.
