# Reviews

## 2027-01-09, of 94cdce7

**What I tried.** I used the page in Chromium by mouse, finger and keys, at nine sizes. I pressed keys with the
focus on the slider, in the Basin menu and on a button that had just been disabled, and opened help in the
middle of a drag. Without the page, I ran each basin through two years, a long gale, six runoffs, and three
minutes with the sun held at each of 28 heights. I also ran 60 random sessions of carving, pausing, weather and
the four buttons, checking the tally, the deepest column and "The lake is gone" at each step between actions.
Nothing panicked, and no nutrient was lost. All three bugs are in the page, and none is in the lake's rules.

### Bugs, worst first

**1. On a phone that's held sideways, a finger can't reach any button or the caption.**
- Input: open the page on a touch screen whose window is 844 by 340, or 667 by 331, and swipe up.
- Right answer: the page scrolls, or the controls are in view. Otherwise there's no Pause, Basin, help, Runoff,
  Dredge, Stock trout or Aerate, and no caption or tally.
- What it did: the picture is 352 px high and fills the window, and Aerate is 635 px down. Swipes at the left
  edge, the middle and the right edge all left the page where it was, and filled in part of the lake instead.
  At 844 by 390, a swipe on the strip below the picture does scroll.

**2. A finger that rests on the lowest 2 m of water fills it in, and gets no reading.**
- Input: open the page at 390 by 800 with a touch screen, and pause. Rest a finger for a second, without moving
  it, 33.5 m down in the middle of the lake (column 50), which is just below the "Bottom" label.
- Right answer: "34 m down, 6.1 °C, 0.4 mg/L oxygen, Too stale for trout", as a mouse gets there, and no change to
  the lake. README.md says "Point at the water, or rest a finger on it, to read its temperature and oxygen", and
  that it takes a drag to carve.
- What it did: it showed no reading, and raised the bed to the finger. The water below was gone, and "In the mud"
  went from 44,300,382 to 44,505,894. In Shallow pond, which is 9 m deep, a finger at 7.5 m gets no reading
  either. So a resting finger can't read the bottom, whose oxygen is what the page is about.

**3. In a wide window, words in the picture are printed over the caption and the tally.**
- Input: (a) open the page at 915 by 412 or 900 by 420. (b) At 1280 by 720 with a touch screen, pause, and drag
  from 80% to 98% of the way down the picture, at 12% or 88% of the way across, to dig a deep hole by a bank.
- Right answer: each line can be read, with none on top of another.
- What it did: in (a), "Summer · air 25 °C" is white on the white "Drag the bed to carve", and can't be read. In
  (b), "Bottom 6 °C · 9 mg/L oxygen" runs through "55% of the water suits trout." on the left, or through "All
  nutrients" on the right.

### For the owner to decide

- **Aerate can make the caption say "The lake turns over" when nothing has moved.** Open the page, pause at 26
  seconds and press O twice. "The bottom is still stale" becomes "The lake turns over", explained by "the wind
  takes oxygen down". It also happens in midsummer, in a new lake that's dug during a pause. README.md allows it,
  but it credits the overturn with the pump's work.
- **Aerate is no help in a winter kill,** since it's disabled under ice. That's README.md's open question.
- **Thin ice is drawn with open water in it, while the caption says "Sealed under ice".** Set the slider to 9 of
  50, hold the season and wait 80 seconds. The surface has wide gaps between floes, and the boat is still out,
  but Runoff, Dredge and Aerate say "Ice is in the way".
- **Digging brings oxygen to the depths in summer.** New water copies the oxygen above it, as README.md says. So
  the hole in bug 3 reads 9 mg/L at its bottom, under a caption that says "fresh oxygen can't get down".
- **A bloom's oxygen has no believable limit.** Fill in the lake, dig a puddle 3 m deep, hold the season and
  press R six times. Twelve seconds later its top has 53 mg/L, where air alone gives 8. I ran this one
  without the page.

## 2027-01-09, second review, of 071d06e

The code is the same as in the review above, so its three bugs are still there.

**What I tried.** I used the built page in Chromium, with a software GPU and emulated touch. I tried unsteady
drags of the sun, the slider at six phone widths, drags that end outside their control, large text, forced
colors, a 5K window, a resize, and keys while the GPU was lost. The ticket's cases 3 to 5 pass at 30 and at 144
frames a second, and twelve years of fast forward leaked no memory. Without the page, I ran the deep lake for 15
years, the twin basins for six, flat lakes from 1 to 40 m deep, a gale that reverses every three seconds, the sun
held at each notch near freezing, and six runoffs at 14 dates. Nothing panicked.

### Bugs, worst first

**1. A slip of one pixel at the end of a drag sends the year the other way.**
- Input: open the page at 1280 by 720, and wait 55 seconds for midwinter. Drag the sun up 60 px, slip back 1 px,
  and let go.
- Right answer: summer comes, as it does without the slip. README.md says "A sun that's dragged up carries on
  into summer", and a hand seldom lets go without moving a pixel.
- What it did: the sun sank again. After 24 seconds the caption said "Winter · air -5 °C", where without the
  slip it says "Summer · air 21 °C". A finger does the same at 390 by 800. So does a drag down from summer,
  which 30 seconds later is back at "Summer · air 22 °C" instead of "Winter · air -9 °C".

**2. On a phone that's 360 px wide, the sun's slider can only pick midwinter.**
- Input: open the page at 360 by 800 with a touch screen, and tap or drag the slider.
- Right answer: it raises and lowers the sun, as it does at 412 px.
- What it did: it's a 16 px dot with no track. A tap dropped the sun from 48 of 50 to 0, and no drag to either
  side raised it again. At 344 and 320 px the slider has no width at all, and at 320 px Aerate also runs 3 px off
  the right edge. At 375 px it works, but is only 31 px wide.

**3. Ice that can't be seen keeps Aerate out of a lake that's drawn wide open.**
- Input: open the page, hold the season, set the slider to 10 of 50 and wait 80 seconds. Pause, and press O four
  times.
- Right answer: the picture, the caption and the button agree. Either the ice is drawn, or the open water is
  aerated "all across the lake", as the ticket asks.
- What it did: the picture has waves, the boat and no ice at all, while the caption says "Ice covers part of the
  lake". The air reached only a few narrow shafts. Aerate was then disabled with "No open water needs air",
  though the label under that open water read "Bottom 2 °C · 0 mg/L oxygen". It doesn't settle: without the
  page, the frozen columns kept swinging between 29 and 81 of the 83 for two more minutes. The review above
  found gaps in thin ice at 9 of 50, but here none is drawn.

### For the owner to decide

- **Help's summer kill fails in late summer.** It says to "hold the season in summer and press R six times".
  That works 5 seconds after the page opens, but not at 8, when the caption says "Summer · air 19 °C". Three
  minutes later all 13 trout were alive, and 60% of the water suited them. The lake runs on behind help, so a
  newcomer who reads it first will be too late until the next summer.
- **"Hold the season" can let the season change.** Press H at 12 seconds, in "Summer". Ten seconds later it's
  "Fall", and in the end the lake turns over.
- **One click on the caption digs a hole.** At 1280 by 720, an 80 ms click on the headline, with no drag, dug
  through the bank to 29 m down. There's no undo.
- **Mud under filled land doesn't stay there,** as README.md suggests and the ticket accepts. Fill in the left
  half of the lake and dredge until "No mud in reach", and 28,697,231 are left in the mud. After three more
  minutes, dredging once a minute, only 15,357,251 are. The total stays exact.
- **Water is drawn where "The lake is gone".** Drag the bed up to a third of a meter under the surface, all the
  way across. A thin strip of lake still shows from shore to shore.
