# Chairs That Stand Straight

This is a web page for people who are learning to draw furniture in perspective. You sketch
freehand, and the page works out the perspective that you were aiming for and eases every wobbly leg
into it. It finds your *vanishing points*, which are the spots where parallel edges seem to meet,
and you can drag them to see the furniture lean.

## Running it

The page is HTML and SVG, and is written in Stet, whose pages are experimental. It has only been
tried in Chromium. Run this in the project's folder, and open http://127.0.0.1:8080.

    stet run --watch

`stet test --scripts` runs the tests, some of which need Chromium, and `stet prove` proves the
claims.

## A first sketch

The page opens on a beginner's café. Here is how to draw a stool of your own.

```
     As you draw it          At Straight        After a drag

      _.-~~--._               .-------.              .-------.
     (__    __.)             (         )            (         )
      ( `~-'  )               |`-----'|              /`-----'/
       )  (  (                |   |   |             /   /   /
      (    )  )               |   |   |            /   /   /
```

1. Press **New**, and choose **Blank sheet**.
2. Draw three legs side by side, each from top to bottom. Make them about 200 pixels long and 100
   apart, and let them wobble a little. When you finish the third, they all turn green and stand
   straight, and the foot of the page says "Upright 3 strokes".
3. Draw a flat oval whose lower edge touches all three tops. It becomes a smooth, level seat, and
   the page adds "1 oval".
4. Drag the green **Upright** handle, at the top of the paper, to the right. The stool leans, and
   its legs stay on its seat. **Reset points**, in the toolbar, stands it up again.
5. Move the slider from **Straight** to **As drawn**, and your own wobble comes back.

You can draw with a mouse, a stylus or a finger. The toolbar has an eraser, undo and an SVG
download, and its **Select** lets you move strokes or overrule the page's guesses. Press `?` for
help and a list of the keys. Your sketch is saved in the browser.

## What's proved, and what's only tested

The three rules of SPEC.md are proved for every sketch, whatever you've drawn, erased, dragged,
moved or chosen.

- **Each stroke belongs to at most one vanishing point, and one that fits none is left as drawn.** A
  stroke that has no point and isn't a seat keeps every dot, unless it has to go along with the
  corner that you drew it on. Only a straight line has a point, and it has to fit that point unless
  you gave it or a point is pinned. Measuring the fit, and finding the points at all and in the
  right places, are only tested.
- **Corners that were joined stay joined.** No change undoes a joint between the strokes that
  remain. At Straight, the straightened strokes of a joint share one exact spot, and wherever the
  slider is, no stroke hangs more than 20 pixels clear, across or down.
- **No vanishing point has fewer than three strokes.** Nor are there ever more than six points.

The table has the rest, in words that are explained under [The rules](#the-rules). Any rule that it
doesn't call proved is only tested.

| Subject | Proved | Only tested |
|-|-|-|
| Shapes | Shading is never cut up, or taken for a line or a seat. Nor is a line straightened if both its ends are in one joint. | Telling lines, ovals and shading apart, and how seats look. |
| Joints | An end that's within reach is joined to at least one stroke there, and nothing is joined out of reach. The gaps at a joint keep to the slider's share. | Measuring the distance to a side, a short stroke's reach, and which lines are parallel. |
| Straightening | Until a drag, each line that has a point stands true, unless it's a follower. The page checks that of every sketch, and it's proved that the picture has passed. A given-up line has no point. At As drawn, only followers leave their ink. | The check's measuring, any finer aim or straightness, which lines are given up, that they're no more than is needed, and that the search ends. |
| Followers | Which strokes follow, that their gaps are saved and kept, and that one which is left as drawn and joined at one dot keeps its shape. | That earlier strokes go as if a follower weren't there. |
| Dragging | A drag notes each line's point, a later line is only noted for one that it fits best, and a pinned point only has lines that are noted for it. A line that was given up stays so until you make a choice for it. | That a point keeps those lines and goes where you drag it, and that a drag finds no new point. |
| Choices | A choice is recorded for just the selected strokes that can take it, changes no ink or joint, adds no pin, and outlasts every other change. A kept stroke is left as drawn. A given line has no point but the one that the page takes for yours, and lines that were given to one point never show with different ones. | That a given line gets a point at all, and that the page picks the right one. |
| Moving | A move shifts just the selection and what's joined to it, every dot by the same amount, and leaves each joint and pin as it was. | How far a drag or a key asks to move, and what becomes of the points. |
| The page | A stylus that lands on the paper or a free handle cancels what a hand was doing on the other. A stroke loses nothing by being put in the form that's saved. | Drawing the picture, the gestures, undo and saving. |

The proofs are about the picture that the page settles on, and not the half second in which strokes
ease there.

## Known limits

These four bugs are open.

- New loses a saved sketch that fills over half of the browser's storage. Undo brings it back until
  you reload.
- After a choice, moving lines away and back can lose a point. Let the page decide brings it back.
- While a point is pinned, moved lines whose own point has gone still count at their old place,
  until Reset points.
- An arrow key that's held on a handle takes a step of undo for each repeat.

With no GPU, dragging a point ran at 30 to 70 frames a second in the café, which has about 125
strokes, and at under 20 in a tangle of 500 that nearly all touch. Until a point is pinned, a stroke
took a quarter of a second among 39 chairs, and up to 2 seconds in that tangle. A choice or a
finished move takes about as long as a stroke, and New point twice that.

## The rules

A *trace* is all that you draw without lifting the pen, and makes one stroke or several. A stroke's
*ink* is its dots as you drew them. Pixels are those of the paper, unless it says otherwise.

### Lines, ovals and doodles

- A trace that's all straight sides and sharp corners is cut into one stroke for each side, unless
  it's shading. The rules count those strokes, so a single square wave can make a point.
- A *line* is a straight stroke of 16 pixels or more, however far you've zoomed in. It may bow by 9%
  of its length, once to each side, so a wave or a coil isn't one.
- A flat *oval* becomes a seat if it's 24 pixels wide or more. So can a closed dome, bowl or cloud,
  and Keep as drawn is the way out. Circles and upright ovals don't. Nor does a long loop with
  straight sides and round ends, or a four-sided one that can't be cut, as when a side is under 22
  pixels.
- A trace is *shading* if it turns back by over 160 degrees three times or more, and its patch is
  over 10 pixels across at its narrowest. So a leg that you go over again is still a leg. The turns
  may be rounded, up to about 20 pixels wide. Going round an oval again isn't turning back, and nor
  is a tremor of up to 4 pixels.
- Any other stroke is a *doodle*, and so is shading. A doodle counts toward no point.
- A stroke that has no point and isn't a seat is *left as drawn*, and at As drawn so is every
  stroke. It keeps every dot of its ink wherever the points are, unless it's a follower.

### Joints

A *joint* is where strokes are joined, and its *hub* is the dot that they gather at. A *piece* is
all the strokes that are joined together.

- An end joins what's shown within about 12 pixels of it on the screen, and never more than 20 on
  the paper, whether that's another end or a side. Strokes that only cross aren't joined, and an
  oval has no ends.
- Some strokes reach less far. None is joined across a gap that's wider than it is long, so a dot
  stays loose. One under 30 pixels joins another where they come nearest, and elsewhere only within
  0.4 of its length. Lines within 14 degrees of parallel join end to side only within 3 pixels.
- An end that meets two corners makes them one, unless they're the two ends of one line. A line
  that has both ends in one corner anyway is left as drawn.
- The page never undoes a joint, even one that looks accidental. Erasing a stroke leaves the others
  joined.
- At Straight, the straightened strokes of a joint meet at its hub. If a stroke there is left as
  drawn and isn't a follower, the hub is on such a stroke.
- As the wobble returns, so do the gaps in your ink. Short of As drawn, a straightened stroke stays
  within the slider's share of 20 pixels of the hub, across and down. Any stroke is always within 20
  pixels of the hub or of an earlier stroke in that joint.

### Vanishing points

- Three lines that run the same way get a point, take its color and straighten toward it. There are
  at most six points, and those after the third need five lines to be found. One that you made
  doesn't count toward the first three.
- A line *fits* a point if it aims within about 11 degrees of it and stops short, so lines that meet
  in a corner make no point there. Stopping 60 pixels short is always enough, whether the point was
  found, pinned or made. Since its place is an estimate, the page only asks for 55 pixels, or for
  0.4 of the line's length if that's less.
- Legs are stood plumb and the horizon is leveled, unless the strokes clearly say otherwise.

### Straightening

Until you drag a point, a line only has one if it *stands true* at Straight, or is a follower. That
takes all of these:

- No dot is more than 2 pixels from the ruled line between its ends. In a chair it's half a pixel,
  unless the places where the line is held bend it. In a crowded piece, a line that has a joint on
  its side can use the whole 2 pixels.
- Both ends are within the *limit* of their ink. That's 20 pixels, or a tenth of the piece's width
  or height if that is more. The piece is measured as drawn, and without its followers.
- From its middle, it's aimed within 12 degrees of its point, if its ink is over 60 pixels long.

Joints come before aim. A stroke that's left as drawn holds whatever is joined to it, unless it's a
follower, so a line may miss its point. A line whose joints don't let it stand true is *given up*,
and left as drawn.

- A given-up line still has its say in where the points are, but a point that's left with two
  strokes goes. A line that it had only dragged out of place keeps its point. It gets its own back
  when what held it is erased, unless a point is pinned.
- Of a piece's faulty lines, the one that's held in most places goes first. Each is then tried again
  without the others' pull, but a piece has twelve such tries, so a large tangle can lose more lines
  than it has to. The page straightens in just one way, so a line can also be given up where some
  other arrangement would have let it stand true.

### Dragging a point

Drag a point's handle, or use the arrow keys on it. A handle with an arrow stands for a point that's
off the screen, and handles that would overlap move apart once you let go.

- A drag *pins* all the points that there are, until you press Reset points. It finds no new point,
  and one that's found later is pinned by the next drag. Once erasing has taken the last pinned
  point, it's as if there had been no drag.
- While points are pinned, each line keeps the one that it had, and a new line takes the one that it
  fits best. A line that was given up at the drag stays so, unless you make a choice for it.
- No line has to stand true then, so one may bend or go past its limit. The limit eases little by
  little as the piece leans.
- A pinned point that goes comes back unpinned. A new line that also fits a point which is still
  pinned takes that one instead.

### Followers

A later stroke gives way to the corner that it's drawn on. It's a *follower* if it's joined more
than 20 pixels, across or down, from the earlier ink there, as when the corner was leaning, or if
it's joined to a corner that a follower began. A follower goes wherever its corner goes, even if you
keep it as drawn, and the earlier strokes go as if it weren't there.

- Where a corner has the ink of several strokes, one with no point follows if it's far from any of
  them, and others follow if they're far from all. A given-up line keeps its dots even there. If it
  would hang clear of the strokes that are left as drawn, the line that it's near is given up too,
  and it only follows if that can't help, as when a follower began the corner.
- A follower's end joins only the nearest corner within reach, so it can't tie two together.
- The gap that you left at the corner is saved as it showed, and erasing other strokes keeps it. If
  the stroke that it was drawn on is erased, a follower closes the gap to those that remain. With
  none left, it goes back to its own ink, however far.
- One that's left as drawn keeps that gap exactly, even at Straight, and stays put until its corner
  moves. If it joins earlier strokes at just one dot, it keeps its shape and size. If it joins them
  at several, it bends when those move differently.
- One that's straightened never widens the gap, except in a corner of several strokes, where it may
  leave one that's left as drawn for the hub. The strokes that it follows hold it, so it may miss
  its point, bend or go past the limit.
- Followers that are joined near each other's ink are straightened together, so that a panel on a
  leaning corner can meet its points. One of those may move the followers before it.
- A follower can take a point, or complete a new one, but it doesn't move a point that the other
  strokes have found.

### Seats

- Seats match: they're equally open at the same height, and flatter nearer to eye level. A seat
  that's a follower takes its look from those that aren't, or else from the first.
- Drawing a seat that matches the others leaves them as they look. An oval that's drawn while points
  are pinned is meant in the perspective that shows, so only later drags reshape it. Once the points
  are reset it counts by its ink, as a line does.
- Seats are level until a drag tilts the horizon. If the first oval is drawn after that, they keep
  as much of the horizon's tilt as it has.
- Where Across is the only level point, dragging it tilts the seats with the lines, by up to 10
  degrees, and doesn't open them. So a drag of up to 20 pixels changes a seat of 120 by 40 by 5
  pixels at most. The same goes for a lone Left or Right that was found over 2,000 pixels from its
  lines and within 6 degrees of level, since a hand's level lines often come out so.

### Selecting, and overruling the page

Select strokes with a click, a tap or a box, or with the keys N and X, to see what the page made of
them. A click takes the nearest stroke within 8 pixels on the screen, or 14 for a finger. The
selection outlasts a choice or a move, and the undoing of one, but no other change to the ink.
Escape clears it.

A *choice* stands until you change or undo it. Under Select, a spot marks each line that you gave,
and a square each stroke that you kept.

- **Give to** gives lines to a point, and passes over ovals and doodles. A given line counts toward
  the point's three, but only pulls on it if that's the one that it fits best. While points are
  pinned it swings all the way to its point, even if it had been given up.
- **New point** makes one where the lines aim, unless six are showing. It's placed by its given
  lines alone, isn't stood plumb or leveled, and lasts while it has any. Other lines that fit it
  better than their own take it too, unless that would crowd out a point. The lines that you
  selected leave their old point anyway, which can then go.
- **Keep as drawn** treats any stroke like a doodle.
- **Let the page decide** forgets your choice. While points are pinned, the line takes the one that
  it fits best, at any place where that has been.

The page finds the points afresh after each change, so it has to tell which is the one that you
chose. Each line votes for the point that it had, or if it had none, for the one that it fitted
best. A point is the same if more than half of its lines' votes, and at least two, are for the old
one. If none is, or if you made the point, it stays where it last was, with the lines that you gave
it and those that fit it there. It shows whenever those come to three.

### Moving strokes

Drag one of the selected strokes, or use the arrow keys, which move them by 1 pixel, or 10 with
Shift. Whatever is joined to them comes along.

- A move shifts the ink, never changes its shape or size, and joins nothing. One that would pass the
  paper's edge, 2 million pixels out, moves nothing. At Straight, lines and seats can still change
  shape, even those that didn't move.
- A drag moves the selection if it begins within a click's reach of a selected stroke, even one
  under another, and once it has gone that far. Escape puts the strokes back.
- A key that's held down is one step of undo. An arrow with Ctrl, Alt or Meta moves nothing, and the
  New menu keeps the arrow keys that it uses.
- While no point is pinned, the points are found afresh. One that you made, or gave lines to, goes
  along if you move more than half of the lines that fit it.
- While points are pinned they stay put, and catch up when you reset them. A moved line keeps its
  point and aims at it, as far as its joints allow. A point that was found since the drag is neither
  pinned nor lost, as it counts its moved lines where they had been, until the pins go or you make a
  choice for them.
- A moved line that has no point takes no pinned one. It can take another or complete a new one,
  unless that would cost some line the point that it had.

### Sheets and the paper

- **New** has a blank sheet and three examples. It also has **Your last sketch**, which is the
  latest sheet that you drew, erased or moved something on, and then replaced. Only that one is
  kept, and choices alone don't make an example count.
- Undoing anything in that menu puts back both the sheet and Your last sketch, and Redo does it
  again. A browser that's killed can lose its last minute of saves.
- The paper zooms, and holds still during a stroke. With nothing selected, the arrow keys move it
  while it has the focus. The keyboard does everything but draw and erase.

## The code

It's all in site/src, with each module's tests beside it. The rules have no vars or views.

| Files | Job |
|-|-|
| sketch, geometry | Hold the ink, the joints and all else that's saved |
| drawing, leaning, choosing, moving | Make each change, as a function from a scene to a sketch |
| pen, sides, contacts | Turn a trace into strokes, and join them |
| shapes, ovals, shading | Tell lines and ovals from doodles |
| convergence, grouping, horizon, bearing, inference, perspective | Find the vanishing points |
| holding, landmarks | Keep track of pinned points, and of those that lines were given to |
| following | Give each stroke its role, and take followers along with their corners |
| planning, seats | Work out each line's aim and each seat's outline |
| frame, rails, leash, least_squares, bending, straighten | Propose a straightened picture |
| weld | Hold any proposal to the rules for joints |
| standing, giving_up, attempts | Check its lines, and try again without some |
| scene | Gather all that's worked out from a sketch, and the claims about it |
| eraser, selecting, pointing, viewport | Work out what a pointer means, and where the paper is |
| legend, reasons, tops, guides, paths, export | Describe a scene in words, colors and SVG |
| examples, furniture, easel, hand | Draw the examples with a simulated shaky hand |

The examples get no help with their perspective. The page itself is in these files.

| Files | Job |
|-|-|
| studio, selection, camera, easing | Keep the page's state |
| commands, arrows | Handle the keys and the buttons |
| app, paper, layers, handles, toolbar, choices, hints | Draw the views, of which app is the top |

The tests share helpers.tests for strokes, edit_helpers.tests for changes, and page_helpers.tests
for the page. test/stylus_and_held_key.mjs drives the built site in Chromium, since a page test has
no stylus and no key that repeats.

Of Stet's parts it uses the look, icons, menus, dialog, tooltips, shortcuts, undo, gestures and
zoomable's buttons. It leaves out `Zoomable` itself, which is for a picture that has edges and pans
on a drag. This paper has no edges, and a drag draws on it. The choices are plain buttons and not a
menu, so that each takes one tap and the points' colors show.
