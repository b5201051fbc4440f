# Reviews

## 2027-01-09, of 0df7eb8

### What was tried

The built page was driven in Chromium with real-time mouse, key and emulated touch input, at eight sizes from 320 by 568 to 1280 by 800. That covered double presses on Serve and on each of the tasting's buttons, a held Enter, serving in the middle of a drag, letting go off the picture, touches near a ring, putting a batch back sixteen times, two tabs, full storage, a notebook that was cut short, and 70 minutes on the watch.

The pot itself was given 60,000 ticks of random carries, flames, splashes, stones, stirs and put-backs. The brief's three rules held, and so did those on holding fast and on what comes back.

### Bugs

**1. A double tap on "Put them back" moves the slider behind it, and can cost the batch its stamp.**

- **Input.** On a touch screen of 390 by 844, pick Summit and Start again, and stir until the noodles are "Chalky" at 80%, which takes 38 minutes on the watch. Scroll down 134 pixels, which shows the Altitude slider and all the noodles' buttons (124 to 144 puts the slider in the same way). Serve, and tap the middle of "Put them back" twice, 150 ms apart. Stir on, and serve them al dente.
- **Right answer.** The pot stays at 8,849 m, and the bowl reads "Stamped: Summit", as it does after a single tap. The ticket leaves the water, the burner, the lid and the pace alone, and README.md says that holds "even on a double click".
- **What it did.** The second tap set Altitude to 2,513 m, and the pot was carried down. The noodles then read "Counts for Kathmandu", which climbing again can't undo. The bowl was "92% done, after 41:24 between 2,513 and 8,849 m", with "Stamped: Kathmandu".
- **Also seen,** each from Namche with Flame at 70 and Position at 40:

| Window | Scrolled by | What the second press changed |
|-|-|-|
| 568 by 320, touch | 618 | Flame went to 25 |
| 568 by 320, touch | 652 | Position went to 25 |
| 320 by 568, touch | 204 | Altitude went to 4,425 m |
| 375 by 667, touch | 130 | Altitude went to 2,421 m |
| 700 by 900, mouse | 116 | Altitude went to 2,898 m |

The tasting's other buttons let a second press through too. At 390 by 844, scrolled by 82, a double tap on "Next: Seashore" sent the new pot up to 6,336 m. At 1280 by 800, a double click on "Back to the pot" set a paused pot going.

**2. After a double click on "Put them back", Stir doesn't have the focus.** This one is minor.

- **Input.** At 1280 by 800, pause, serve, and double-click "Put them back".
- **Right answer.** Stir has the focus, as the ticket and README.md say, and as it does after a single click.
- **What it did.** No control had the focus.

### For the owner to decide

Each of these was seen, and follows README.md or the ticket, but could cost a cook something.

- **A slip at the tasting loses the batch for good.** One click outside the tasting throws an underdone bowl away without asking. So does pressing Enter twice on Serve, 150 ms apart, since the tasting opens with the focus on "Back to the pot". Should a tasting that offers "Put them back" be harder to close?
- **Putting back isn't the "clean start" that the ticket asks for.** A batch that was served at "6 stuck, 10% scorched" came back "10% scorched". It also keeps its lowest place, even one that the pot reached while the noodles were in the bowl: a bowl that was served on setting off downhill read "at 8,849 m", and came back as "Counts for Seashore". README.md gives the reasons. Are both wanted?
- **A notebook that can't be read vanishes without a word,** with all its stamps. Its text is kept under "notebook.unread", but nothing on the page says so or brings it back.
- **A reload or Start again loses the pot without asking,** however long it has cooked.

## 2027-01-09, a second look, of 1a28752

The code is the same as in the review above, so its two bugs still stand.

### What was tried

The built page was driven in Chromium, with mouse, key and emulated touch input. No real phone was tried. That covered scrolling by finger, Tab in both directions, Back with and without the browser's cache, turning the phone at a tasting, presses near a ring on dense and sideways screens, larger text, dark mode, blocked storage, notebooks of two older shapes, and "Boil it with no flame". With the processor slowed fourfold the watch kept time, and the sound peaked below two fifths of full volume.

The pot itself cooked 432 batches from cold. The test of stirring and neglect uses one seed, while Start again draws its own, so 24 more were tried at each camp. With Flame at 70 and Position at 40, all 240 stirred batches came out al dente, and none of the 120 neglected ones did. The same held of 72 batches with Flame from 10 to 100 and the burner at either end or in the middle.

### Bugs

**1. Scrolling the controls with a finger can carry the pot down the mountain, and cost the batch its stamp.**

- **Input.** On a touch screen of 390 by 844, pick Summit and Start again, and stir until the noodles are "Chalky" at 82%, which takes 39 minutes on the watch. At the top of the page, Serve is below the screen's edge. To scroll to it, put a finger down at (195, 680), which is on the Altitude slider's track and far from its knob, and swipe straight up by 160 pixels. Stir on, and serve them al dente.
- **Right answer.** The page scrolls, the pot stays at 8,849 m, and the bowl reads "Stamped: Summit". The cook only scrolled, and has to on a phone. The ticket objects to a smaller accident, where a stray touch moved the burner.
- **What it did.** The page scrolled, and Altitude also jumped to 4,425 m. The noodles then read "Counts for Namche", which climbing again can't undo. The bowl was "101% done, after 42:48 between 4,425 and 8,849 m", with "Stamped: Namche".
- **How easily.** It happens when the swipe starts in a band about 44 pixels high, along the slider. The picture doesn't scroll, so that's about an eighth of the room that's left to swipe in. It also happens at 844 by 390, and at 320 by 568, where the band is the bottom 27 pixels of the first screen. A swipe that started on the Flame slider turned it from 70 to 18.

A bare slider on an empty page jumps in the same way in this Chromium. It's listed because here the jump can't be undone.

### For the owner to decide

- **One meter for a moment loses the camp.** On the summit, with the focus on the Altitude slider, press Down and then Up. The pot is back at 8,849 m, but the noodles have gone from "Counts for Summit" to "Counts for Base Camp" for good. That follows README.md. Should a dip so brief count, when it's also what makes the slips in both reviews costly?
- **Larger text pushes the noodles' controls off a narrow phone.** With the browser's font size at 20 pixels in place of 16, they reach 380 pixels across. At 320 by 568, that puts the right 60 pixels of Serve, Cold splash and the noodles' reading past the screen's edge. README.md promises nothing about text size. Should it?
