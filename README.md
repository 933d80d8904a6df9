# Chairs That Stand Straight

Sketch furniture freehand, and the page works out the perspective you were aiming for and eases
every wobbly leg into it. It's a web page of HTML and SVG, written in Stet, whose pages are
experimental. It has only been tried in Chromium.

    stet run --watch       # serves it at http://127.0.0.1:8080
    stet test --scripts    # runs the tests, of which the page's need Chromium
    stet prove             # proves the claims

## Using it

It opens on a beginner's café. **New** has a blank sheet and two more examples. It also has **Your
last sketch**, which is the latest sheet that you drew, erased or moved something on, and then
replaced. Undoing anything in that menu puts back both the sheet and Your last sketch, and Redo does
it again.

- **Draw** with a mouse, a stylus or a finger. Three straight strokes that run the same way get a
  vanishing point, take its color and straighten toward it. Flat ovals become matching seats.
- **Drag a vanishing point**, or use the arrow keys on it, and the furniture stretches and leans.
  A handle with an arrow stands for a point that's off the screen. Handles that would overlap move
  apart once you let go. A drag pins all the points that there are, and new strokes can aim at
  them, until you press **Reset points**. One that's found later is pinned by the next drag.
- **Select** strokes with a click, a tap or a box, or with the keys N and X, to see what the page
  made of them and overrule it. **Give to** gives lines to a point, **New point** makes one where
  they aim, **Keep as drawn** treats any stroke like a doodle, and **Let the page decide** forgets
  your choice. Under Select, a spot marks each line that you gave, and a square each kept stroke.
- **Move** the selection by dragging one of its strokes, or with the arrow keys, which move it by 1
  paper pixel, or 10 with Shift. Whatever is joined to it comes along. Escape puts back a drag.
- **Slide** from Straight to As drawn to bring the wobble back.
- There's an eraser, undo, zoom and an SVG download, and `?` lists the keys. With nothing selected,
  the arrow keys move the paper while it has the focus. It holds still during a stroke. The sketch
  is saved in the browser.

## The rules, and what's proved

A stroke's *ink* is its dots as you drew them. A *joint* is where strokes are joined, and its *hub*
is the dot that they gather at.

**Each stroke belongs to at most one vanishing point, and no point has fewer than three strokes.**
Both are proved (perspective.stet), also after erasing, dragging, moving and any choice, and so is
that there are at most six points. It's proved too that those strokes were recognized as straight
lines. While no point is pinned, it's proved that each passes the test for fitting its point, unless
you gave it (inference.stet, scene.stet). That a stroke which fits a point does get one is only
tested.

**A line that stops 60 pixels or more short of a point is never too near it.** A line *fits* a point
if it aims within about 11 degrees of it and stops short, so lines that meet in a corner make no
point there. Since the point's place is an estimate, the page only asks for 55 pixels, or for 0.4 of
the line's length if that's less. It's the same for a point that's found, pinned or made by New
point, and it's only tested (convergence.tests).

**While points are pinned, a line keeps the one that it had.** It's proved that dragging a point
notes which one each line had, that a line which is drawn later is only noted for one that it fits
best, and that a pinned point only has lines that are noted for it (leaning.stet, scene.stet). That
it does keep those lines, after a drag or a move, is only tested. So is that it goes where you drag
it, and that a drag finds no new point.

**Until you drag a point, a line only has one if it stands true.** This leaves out followers, which
are described below. At Straight, a line stands true if all of these hold:

- No dot is more than 2 pixels from the ruled line between its ends.
- Both ends are within the limit of their ink. That's 20 paper pixels, or a tenth of its piece's
  width or height if that is more. A piece is all the strokes that are joined together, as drawn.
- It's aimed within 12 degrees of its point, if its ink is over 60 pixels from end to end.

The page checks this of every sketch, and it's proved that the picture at Straight has passed that
check (standing.stet, scene.stet). The check's own measuring, and that of the pieces, is only
tested. A drag ends the check, and eases the limit little by little as the piece leans. It's only
tested that a line in a chair is straight to half a pixel unless the places where it's held bend it.
In a crowded piece, one that has a joint on its side can use the whole 2 pixels.

**A line whose joints don't let it stand true is *given up*, and left as drawn.** A point that's
then left with two strokes goes. A line that it had only dragged out of place keeps its point, and
it gets its own back when what held it is erased, unless a point is pinned. It's proved that a
given-up line has no point, and that one which was given up at a drag stays so while a point is
pinned, unless you make a new choice for it (perspective.stet, leaning.stet, scene.stet). Which
lines are given up, that they're no more than is needed, and that the search for them ends, are only
tested (giving_up.stet).

**Your choice stands until you change or undo it.** It's proved that a choice is recorded for just
the selected strokes, passing over ovals and doodles where it gives lines, and that it changes no
ink or joint and adds no pin (choosing.stet). It's proved that adding, erasing, dragging, moving and
resetting keep that record (sketch.stet, leaning.stet, moving.stet), and that in any sketch
(scene.stet):

- A stroke that you keep has no point and isn't a seat, so it's left as drawn, as described below.
- A line that you gave has either no point, or the one that the page takes for the one you chose.
- Lines that you gave to one point never show with different ones.

So it isn't proved that a given line gets a point at all, or that the page picks the right one
(landmarks.stet). Those are only tested, and a move can cost a given line its point (REVIEWS.md).
It's also only tested that a given line counts toward the three, that one which doesn't fit doesn't
pull on the point, and that a new point crowds out no other.

**A point is the same one as before if most of its lines had it.** The page finds the points afresh
after each change, and each line votes for the point that it had, or if it had none, for the one
that it fitted best. A point is the same if more than half of its lines' votes, and at least two,
are for the old one. If none is, or if you made the point, it stays where it last was, with the
lines that you gave it and those that fit it there. It shows whenever those come to three.

**A move shifts the ink, and never changes its shape or size.** It's proved that a move shifts just
the selection and whatever is joined to it, and every dot by the same amount, so that no corner's
ink is pulled apart. One that would pass the paper's edge, 2 million pixels out, moves nothing. It's
proved too that every joint and pin is as it was (moving.stet). That's all about the ink: at
Straight, lines and seats can change shape, even those that didn't move. While no point is pinned,
the points are found afresh. While one is, a moved line keeps its point and aims at it, as far as
its joints allow. What becomes of the points is only tested, and so is how far a drag or a key asks
to move.

**A later stroke gives way to the corner that it's drawn on.** A stroke is a *follower* if it's
joined more than 20 pixels, across or down, from the earlier ink there, as when the corner was
leaning, or if it's joined to a corner that a follower began. A follower goes wherever its corner
goes. It's only tested that the earlier strokes go as if it weren't there. These are proved
(following.stet, pen.stet, sketch.stet, scene.stet):

- The followers are just the strokes described here.
- The gap that you left at the corner is saved as it showed, and erasing other strokes keeps it.
- A follower that's left as drawn keeps that gap exactly, and stays put until its corner moves.
- One that's straightened never widens the gap. The exception is a corner of several strokes, where
  it may leave one that's left as drawn for the hub.

**A stroke that has no point and isn't a seat is left as drawn, and at As drawn so is every
stroke.** It's proved that such a stroke keeps every dot of its ink, wherever the points are, unless
it's a follower. It's proved that a follower which joins earlier strokes at just one dot is then
only shifted, with the same shape and size (scene.stet). One that joins them at several bends if
those move differently.

**Shading stays one stroke, is left as drawn like any doodle, and counts toward no point.** A trace
is *shading* if it doubles back, which is to turn by over 160 degrees, three times or more, and its
patch is over 10 pixels across at its narrowest. So a leg that you go over again is still a leg.
It's proved that shading is never cut into sides, and is never taken for a line or a seat
(sides.stet, scene.stet). Measuring the turns and the patch is only tested (shading.stet).

**Drawing a seat that matches the others leaves them as they look.** An oval that's drawn while
points are pinned is meant in the perspective that shows, so earlier drags don't reshape it again.
It still matches the other seats, later drags reshape it with them, and As drawn shows its ink.
Seats match if they're equally open at the same height, and flatter nearer to eye level. All of this
is only tested (seats.tests).

**Where Across is the only level point, seats change as gently as the lines do.** Dragging it tilts
them with the lines, by up to 10 degrees, and doesn't open them. So a drag of up to 20 pixels
changes a seat of 120 by 40 by 5 pixels at most. The same goes for a lone Left or Right that was
found over 2,000 pixels from its lines and within 6 degrees of level, since a hand's level lines
often come out so. This is only tested too.

**Corners that were joined stay joined.** It's proved that adding, erasing and dragging never undo a
joint between the strokes that remain (sketch.stet), and that these hold of every joint (scene.stet,
weld.stet):

- At Straight, the straightened strokes that meet there share one exact point, the joint's hub. If
  strokes that are left as drawn and don't follow meet there too, the hub is on one of them.
- As the wobble returns, so do the gaps in your ink. Short of As drawn, a straightened stroke stays
  within the slider's share of 20 pixels, across and down, of the hub.
- Wherever the slider is, no stroke hangs clear, even one that's left as drawn. Each is within 20
  pixels, across and down, of the hub or of an earlier stroke in that joint.

A move joins nothing. When you draw a stroke, it's proved that the page misses no end that's within
reach of an end or a side, and joins nothing out of reach (contacts.stet, sketch.stet, pen.stet). An
oval's ends don't count. If an end reaches several strokes, it's only proved to be joined to one of
them. Measuring the distance to a side is only tested. It's proved that no line with both ends in
one joint is straightened, which would leave just a dot (scene.stet).

**The rest is only tested.** That includes telling lines from ovals and doodles, a short stroke's
reach, which lines count as parallel, finding the vanishing points at all and in the right places,
the aim of the straightened strokes within those 12 degrees, and the seats. So is all that the page
itself does with these: drawing them, the gestures, undo and saving. A stylus, a resting hand and
the middle button are tested without a browser (pointing.tests). It's proved that a stylus which
lands on the paper or a free handle cancels what a hand was doing on the other (paper.stet,
handles.stet), and what you then see is tested in Chromium (test/stylus_and_held_key.mjs). The proofs are about
the picture that the page settles on, and not the half second in which strokes ease there.

## What's decided where the brief is silent

- A trace that's all straight sides and sharp corners, and isn't shading, is cut into one stroke for
  each side. The rules count those strokes, so a single square wave can make a point.
- Shading's turns may be rounded, if they're no wider than about 20 pixels. Going round an oval
  again isn't doubling back, and nor is a tremor of up to 4 pixels.
- An end joins what's shown within about 12 pixels of it, whether that's another end or a side.
  Those are pixels on the screen, and never more than 20 on the paper. Strokes that only cross
  aren't joined, and an oval has no ends.
- Some strokes reach less far. None is joined across a gap that's wider than it is long, so a dot
  stays loose. One under 30 pixels joins another where they come nearest, and elsewhere only within
  0.4 of its length. Lines within 14 degrees of parallel join end to side only within 3 pixels.
- An end that meets two corners makes them one, unless they're the two ends of one line. A line
  that has both ends in one corner anyway is left as drawn.
- The page never undoes a joint by itself, even one that looks accidental. Erasing a stroke leaves
  the others joined, and a follower among them then moves to close the gap.
- Joints come before aim. A stroke that's left as drawn holds whatever is joined to it, unless it's
  a follower, and a follower is held by the strokes that it follows. So a line may miss its point.
  A follower, or any line while a point is pinned, may also bend or go past the limit.
- A line's aim is measured from its middle. The piece that sets its limit leaves out followers,
  since earlier strokes go as if those weren't there.
- Of a piece's faulty lines, the one that's held in most places is given up first. Each is then
  tried again without the others' pull, but a piece has twelve such tries, so a large tangle can
  lose more lines than it has to. A given-up line still has its say in where the points are.
- The page straightens in just one way, and doesn't try harder before it gives up a line. So one can
  be given up where some other arrangement might have let it stand true.
- Once erasing has taken the last pinned point, it's as if there had been no drag.
- A follower with no point keeps the gap that you left, even at Straight. Where a corner has the ink
  of several strokes, one with no point follows if it's far from any, and others if far from all.
- A given-up line keeps its dots even in such a corner. If it would hang clear of the strokes that
  are left as drawn there, the line that it's near is given up too. It only follows if that can't
  help, as when a follower began the corner, since corners have to stay joined.
- A follower's end joins only the nearest corner within reach, so that it can't tie two together.
- A follower can take a vanishing point, or complete a new one, but it doesn't move a point that the
  other strokes have found. A seat that follows takes its look from those that don't, or the first.
- Followers that are joined near each other's ink are straightened together, so that a panel on a
  leaning corner can meet its points. One of those may move the followers before it.
- A straightened follower may leave a stroke that's left as drawn for their corner's hub, which
  opens a wider gap than you left.
- A follower goes back to its own ink when the strokes that it follows are erased, however far.
- Legs are stood plumb and the horizon is leveled, unless the strokes clearly say otherwise.
- A straight stroke may bow by 9% of its length, once to each side. A wave or a coil isn't one.
- A stroke can be too small to straighten, however far you've zoomed in. A line has to be 16 paper
  pixels long, and a seat 24 wide.
- Circles and upright ovals aren't seats, and are left as drawn. So is a four-sided loop that can't
  be cut, as when a side is under 22 pixels, and a long one with straight sides and round ends.
- Once the points are reset, an oval that was drawn after a drag counts by its ink, as a line does.
- Seats are level until a drag tilts the horizon. If the first oval is drawn after that, they keep
  as much of the horizon's tilt as it has.
- A closed dome, bowl or cloud can become a seat. Keep as drawn is the way out.
- There are at most six vanishing points, and those after the third need five strokes to be found.
  One that you made doesn't count toward the first three. With six showing, New point is refused.
- A given line pulls on its point only if that's the one that it fits best. A point that you made is
  placed by its given lines alone, and isn't stood plumb or leveled. It lasts while it has any.
- Lines that fit a new point better than their own take it as it's made, unless that would crowd out
  a point. The lines that you selected leave their old point anyway, which can then go.
- While points are pinned, a line that you give swings all the way to its point, even if it had been
  given up. One that you let the page decide takes the point that it fits best, at any place where
  that has been. A pinned point that goes comes back unpinned, and a new line that also fits a point
  which is still pinned takes that one instead.
- A kept stroke that's a follower goes along with its corner, as a doodle does.
- The selection outlasts a choice or a move, and the undoing of one, but no other change to the ink.
  A click takes the nearest stroke within 8 pixels, or 14 for a finger.
- A drag moves the selection if it begins that near to a selected stroke, even one under another,
  and once it has gone that far. Escape also clears the selection, as it always does.
- A key that's held down to move the selection is one step of undo. An arrow with Ctrl, Alt or Meta
  moves nothing, and the New menu keeps the arrow keys that it uses.
- While points are pinned, a moved line that has no point takes none of the pinned ones. It can take
  another or complete a new one, unless that would cost some line the point that it had.
- A point that was found since the drag goes on counting its moved lines as if they were where they
  had been, until the pins go or you make a choice for them. So a move neither pins it nor loses it.
- A point that you made, or gave lines to, goes along if you move more than half of the lines that
  fit it. While points are pinned it stays put, and catches up when you reset them.
- One earlier sketch is kept, and choices alone don't make an example count as one. A browser that's
  killed can lose its last minute of saves.
- The keyboard does everything but draw and erase.

With no GPU, dragging a point ran at 30 to 70 frames a second in the café, which has about 125
strokes, and at under 20 in a tangle of 500 that nearly all touch. Until a point is pinned, each
stroke looks again for the lines to give up. That makes no difference in the café, but a stroke took
a quarter of a second among 39 chairs, and up to 2 seconds in that tangle. A choice takes about as
long as a stroke, and New point twice that. A move takes as long as a stroke when you let go or
press a key, but the drag itself only shifts the picture.

## The code

It's all in site/src. A trace goes through these in order, and none of them has a var or a view.

| Files | Job |
|-|-|
| pen, sides, contacts, sketch | Turn a trace into strokes, and join them |
| following | Find the followers, and take them along with their corners |
| shapes, shading | Tell lines and ovals from doodles |
| convergence, grouping, horizon, inference, perspective | Find the vanishing points |
| leaning | Pin the points that are moved by hand |
| choosing, landmarks | Overrule the page, and keep track of the points that lines were given to |
| moving | Shift the selected strokes, and those that are joined to them |
| seats, frame, rails, leash, least_squares, straighten | Propose a straightened picture |
| standing, giving_up | Check its lines, and choose which to leave as drawn |
| weld, scene | Hold any proposal to the rules |

studio, selection, camera and easing have the page's state, and app is the top of its views. The
examples are drawn by a simulated shaky hand (hand, easel, furniture), and get no help with their
perspective.

Of Stet's parts it uses the look, icons, menus, dialog, tooltips, shortcuts, undo, gestures and
zoomable's buttons. It leaves out `Zoomable` itself, which is for a picture that has edges and pans
on a drag. This paper has no edges, and a drag draws on it. The choices are plain buttons and not a
menu, so that each takes one tap and the points' colors show.
