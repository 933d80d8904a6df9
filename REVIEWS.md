# Reviews

Bugs 1, 2 and 4 of the first review are still open, and so is bug 5 of the second. The others have
been fixed.

## 2027-01-09, after "Let me move what I've selected"

**Tried,** on the built page in Chromium: moves by mouse, finger and keys, with and without pins and
choices; the arrow keys with the help or the menu open, after a choice and after Undo; a held key in
up to four cafés; two tabs, reloads and full storage. About 120 random sessions, with keys pressed
in mid-drag, raised no error. Through 152 random drags in the café the ink kept its shape, corners
stayed joined, and no point had under three strokes. Through the rules alone, I moved each piece of
each example, and made 6,000 moves there and back after a choice.

Positions are paper pixels on a blank sheet, in a window of 1280 by 800, and strokes are ruled.
These are the strokes of the ticket's case 3:

- The legs: (200,500)-(200,650), (300,500)-(300,650) and (1000,500)-(1000,650).
- A (300,250)-(400,300), B (250,300)-(350,400) and C (300,200)-(420,230), which run to Left.
- D (950,250)-(850,300), E (1000,300)-(900,400) and F (950,200)-(830,230), which run to Right.
- G (560,170)-(680,176), which runs to Left too.

### Bugs, worst first

**1. After a choice, moving two lines away and back loses a point, and the choice stops working.**
Draw the legs and A to G, in that order. Give D to Right, which it already has. Select just A and E,
drag them 100 left and 100 up, and then drag them back. The saved ink is exactly as it was.

- Right answer: Upright 3, Left 4 and Right 3, which is what the same drags give without the choice.
  No point is pinned, so the ticket says that the page looks afresh, and that choices outlast a
  move. D, E and F all aim at (1150,150).
- What it did: Upright 3, Left 3 and 4 left as drawn, also after a reload. Right has gone, and A has
  no point. The page says that D "can't stand true", though D has no joints and never moved.
- Likewise, give A to Left, and drag A and C 100 right and 100 down, and back. Upright has gone, A
  is about 15 pixels off its ink at each end, and the counts are Right 4, Left 3 and 3 left as
  drawn. Of 5,500 such trips with one or two of these strokes, 44 ended with other groups, all with
  two.

**2. While a point is pinned, moved lines go on counting at their old place after their own point
has gone.** Draw the legs, A, B and C, and drag Upright 10 to the right. Select A, B and C, and drag
them 300 right and 200 down. Erase C, so that Left goes, and draw it again where its ink was, at
(600,400)-(720,430).

- Right answer: Upright 3 and Left 3, since the three aim at (400,350). README.md says that a pinned
  point which goes comes back unpinned, and it does if they're drawn there in the first place.
- What it did: Upright 3 and 3 left as drawn, with "This line fits no point", until Reset points.
  Keep as drawn and then Let the page decide, in place of erasing and drawing C, ends the same way.
- If they're dragged 500 right instead, and C is drawn again at (800,200)-(920,230), Left comes back
  in a wrong place. B swings from (750,300)-(850,400) to (734,326)-(865,378), which is 23 degrees.

**3. Shading is taken for a straight line, and flattened.** Without lifting the pen, draw a zigzag
through (300,200), (600,206), (300,212), (600,218), (300,224) and (600,230), as for a shadow on the
floor. Draw two more, 100 and 200 lower.

- Right answer: 3 left as drawn. README.md says that a straight stroke may bow once to each side,
  and that a wave isn't one. This goes to and fro five times over a patch that's 30 pixels tall.
- What it did: Left 3, and each patch shows as one ruled line, such as (300,200)-(600,230). Drawn
  below three level lines, four such patches joined their point, and tilted one line by 10 pixels.

**4. New loses a very large sketch that had been saved.** Zoom right out, and scribble until the
saved sketch passes half of the browser's 5 MB. That took 11 scribbles, each of 19 passes over 500
pixels of the screen, or the ink of about 29 cafés. It saves with no warning. Choose Blank sheet,
and reload.

- Right answer: Your last sketch brings it back, as README.md says. There's room for it and the
  blank.
- What it did: it saved the blank sheet over it, and the menu has no Your last sketch. It did say
  "Your changes couldn't be saved on this device", but only once the saved sketch had gone.

### Settled by the owner, as the page stands

- **A stool that's drawn too close to its table can't be moved away from it,** though that's the
  ticket's first example. A seat that begins 8 pixels from a table's leg is joined to it, so the
  table comes along. The only way to part them is to erase the stroke that touches.
- **A move can change furniture that didn't move.** With no pin, moving one piece of the café split
  Right in two, and shifted other strokes by up to 12 pixels. After a choice, even a move of 1 pixel
  changed some line's point in 7 of 500 random sketches.
- **Only one earlier sketch is kept, and an arrow key now counts as drawing.** If you open an
  example over your own sketch and nudge a stroke in it, the next New puts that example in place of
  yours.

## 2027-01-09, a second look, away from moving

**Tried,** on the built page in Chromium: seats under dragged points, shapes that resemble ovals,
long lines, Undo across New, keys on the handles, drawing zoomed in, the download, and a phone's
layout both ways up. These were fine: 90 boxes that were ruled in exact perspective all got their
three points and moved by under 3 pixels, and 162 legs that were added to the leaning One chair
moved it by 4 at most.

Through the rules alone, I nudged a point and the slider in 300 shaky sketches of three chairs, with
no jump. In 6 of 100 longer drags, one step of 6 pixels made a stroke jump by 29 to 60, and 9 of 900
strokes that were added to leaning chairs shifted others by 27 to 84. I didn't see either on the
page, so they aren't counted. I didn't try a stylus, or repeat the first review's cases.

Positions are as above, and so are A, B and C. Here "the legs" are the ticket's, from y = 300 to
y = 500 at x = 300, 400 and 500.

### Bugs, worst first

**1. Looking at Your last sketch, and going back with Undo, loses that sketch.** Draw the legs.
Choose Blank sheet, and draw an oval. Choose Your last sketch, which shows the legs, and press Undo,
which shows the oval. Then reload, or draw a stroke.

- Right answer: Your last sketch still brings back the legs. README.md says that it's the latest
  sheet that you drew on and then replaced, and Undo should leave things as they were before the
  look. There are only two sketches, and the page keeps two.
- What it did: Your last sketch is a second copy of the oval. After a reload the legs are gone for
  good, with no warning. Until then, Undo can still go back to them.

**2. An oval that's drawn after a drag swells at once, and so does every other seat.** Draw A, B and
C, and an oval of 120 by 30 around (600,250). Drag Left 100 up, which opens the seat to 120 by 54.
Draw an oval to match it, of 120 by 54 around (800,250), and then another around (1000,250).

- Right answer: three seats of about 120 by 54. Each new oval already matches the seat beside it, in
  the perspective that shows. A line that's drawn toward a dragged point isn't stretched again.
- What it did: both seats became 120 by 76, and then all three 120 by 84.
- With no earlier seat, an oval of 120 by 40 around (600,250) shows as 120 by 72. It stays 120 by 40
  if Left is in the same place because A, B and C were drawn 100 higher.

**3. In a view from the front, a small drag of Across blows the seats up into near circles.** Draw
three lines from x = 600 to x = 800, at y = 300, 400 and 500, and an oval of 120 by 40 around
(400,400). Drag Across 20 up.

- Right answer: the seat changes about as little as the lines, which tilt by 2 degrees. In the
  examples, one arrow key on any point changes a seat's height by 2 pixels at most.
- What it did: the seat became 120 by 102, which is rounder than the page would take for a seat. A
  drag of 10, up or down, or one press of Up, makes it 120 by 73. A stool's seat does the same.

**4. Long lines that meet exactly get no point, and New point refuses them.** Draw three floorboards:
(240,600)-(560,280), (640,600)-(640,280) and (1040,600)-(720,280). Select them, and press New point.

- Right answer: Middle 3, at (640,200), before any choice. All three aim exactly there, and stop at
  least 80 pixels short, so it isn't a corner. The only test for fitting that README.md gives is
  about 11 degrees.
- What it did: 3 left as drawn, and then "These lines don't all fit one point."
- Five such lines got their point when they went 70% of the way to it, and none at 72%. In A dining
  hall, a line that goes 80% of the way to Middle is left as drawn, and one that goes 60% takes it.

**5. An arrow key that's held on a handle takes a step of undo for each repeat, and can push out all
the others.** Draw the legs and an oval, and erase the oval. Click Upright's handle, hold Right for
ten repeats, and press Undo.

- Right answer: the legs stand plumb again. README.md says that a key that's held down is one step
  of undo, as it is for a selection.
- What it did: it took back one repeat of the ten. After holding Right and then Left for 105 repeats
  each, which is about 7 seconds in all, Undo ran out 200 presses later, and the oval couldn't be
  brought back.

### Settled by the owner, as the page stands

- **A dome, a bowl or a cloud that's drawn in one go becomes a seat.** A half circle of radius 80,
  closed by its flat side as for a lampshade, shows as an ellipse of 160 by 85. It has its say in
  the real seats too, and opened one of 120 by 30 to 120 by 47. Keep as drawn is the way out.
- **Zoomed in, small details are never straightened.** At the most zoom, three ruled lines of 60
  pixels on the screen and an oval of 90 by 30 are all left as drawn. The page says of such a line
  that it "isn't a straight line", and not that it's too short.
