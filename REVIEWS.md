# Reviews

## 2027-01-09, of 94cdce7

**What I tried.** I used the page in Chromium by mouse, finger and keys, at nine sizes. I pressed keys with the
focus on the slider, in the Basin menu and on a button that had just been disabled, and opened help in the
middle of a drag. Without the page, I ran each basin through two years, a long gale, six runoffs, and three
minutes with the sun held at each of 28 heights. I also ran 60 random sessions of carving, pausing, weather and
the four buttons, checking the tally, the deepest column and "The lake is gone" at each step between actions.
Nothing panicked, and no nutrient was lost. All three bugs are in the page, and none is in the lake's rules.

### Bugs, worst first

**1. On a phone that's held sideways, a finger can't reach any button or the caption.**
- Input: open the page on a touch screen whose window is 844 by 340, or 667 by 331, and swipe up.
- Right answer: the page scrolls, or the controls are in view. Otherwise there's no Pause, Basin, help, Runoff,
  Dredge, Stock trout or Aerate, and no caption or tally.
- What it did: the picture is 352 px high and fills the window, and Aerate is 635 px down. Swipes at the left
  edge, the middle and the right edge all left the page where it was, and filled in part of the lake instead.
  At 844 by 390, a swipe on the strip below the picture does scroll.

**2. A finger that rests on the lowest 2 m of water fills it in, and gets no reading.**
- Input: open the page at 390 by 800 with a touch screen, and pause. Rest a finger for a second, without moving
  it, 33.5 m down in the middle of the lake (column 50), which is just below the "Bottom" label.
- Right answer: "34 m down, 6.1 °C, 0.4 mg/L oxygen, Too stale for trout", as a mouse gets there, and no change to
  the lake. README.md says "Point at the water, or rest a finger on it, to read its temperature and oxygen", and
  that it takes a drag to carve.
- What it did: it showed no reading, and raised the bed to the finger. The water below was gone, and "In the mud"
  went from 44,300,382 to 44,505,894. In Shallow pond, which is 9 m deep, a finger at 7.5 m gets no reading
  either. So a resting finger can't read the bottom, whose oxygen is what the page is about.

**3. In a wide window, words in the picture are printed over the caption and the tally.**
- Input: (a) open the page at 915 by 412 or 900 by 420. (b) At 1280 by 720 with a touch screen, pause, and drag
  from 80% to 98% of the way down the picture, at 12% or 88% of the way across, to dig a deep hole by a bank.
- Right answer: each line can be read, with none on top of another.
- What it did: in (a), "Summer · air 25 °C" is white on the white "Drag the bed to carve", and can't be read. In
  (b), "Bottom 6 °C · 9 mg/L oxygen" runs through "55% of the water suits trout." on the left, or through "All
  nutrients" on the right.

### For the owner to decide

- **Aerate can make the caption say "The lake turns over" when nothing has moved.** Open the page, pause at 26
  seconds and press O twice. "The bottom is still stale" becomes "The lake turns over", explained by "the wind
  takes oxygen down". It also happens in midsummer, in a new lake that's dug during a pause. README.md allows it,
  but it credits the overturn with the pump's work.
- **Aerate is no help in a winter kill,** since it's disabled under ice. That's README.md's open question.
- **Thin ice is drawn with open water in it, while the caption says "Sealed under ice".** Set the slider to 9 of
  50, hold the season and wait 80 seconds. The surface has wide gaps between floes, and the boat is still out,
  but Runoff, Dredge and Aerate say "Ice is in the way".
- **Digging brings oxygen to the depths in summer.** New water copies the oxygen above it, as README.md says. So
  the hole in bug 3 reads 9 mg/L at its bottom, under a caption that says "fresh oxygen can't get down".
- **A bloom's oxygen has no believable limit.** Fill in the lake, dig a puddle 3 m deep, hold the season and
  press R six times. Twelve seconds later its top has 53 mg/L, where air alone gives 8. I ran this one
  without the page.
