# Reviews

## 2027-01-09, of 0df7eb8

### What was tried

The built page was driven in Chromium with real-time mouse, key and emulated touch input, at eight sizes from 320 by 568 to 1280 by 800. That covered double presses on Serve and on each of the tasting's buttons, a held Enter, serving in the middle of a drag, letting go off the picture, touches near a ring, putting a batch back sixteen times, two tabs, full storage, a notebook that was cut short, and 70 minutes on the watch.

The pot itself was given 60,000 ticks of random carries, flames, splashes, stones, stirs and put-backs. The brief's three rules held, and so did those on holding fast and on what comes back.

### Bugs

**1. A double tap on "Put them back" moves the slider behind it, and can cost the batch its stamp.**

- **Input.** On a touch screen of 390 by 844, pick Summit and Start again, and stir until the noodles are "Chalky" at 80%, which takes 38 minutes on the watch. Scroll down 134 pixels, which shows the Altitude slider and all the noodles' buttons (124 to 144 puts the slider in the same way). Serve, and tap the middle of "Put them back" twice, 150 ms apart. Stir on, and serve them al dente.
- **Right answer.** The pot stays at 8,849 m, and the bowl reads "Stamped: Summit", as it does after a single tap. The ticket leaves the water, the burner, the lid and the pace alone, and README.md says that holds "even on a double click".
- **What it did.** The second tap set Altitude to 2,513 m, and the pot was carried down. The noodles then read "Counts for Kathmandu", which climbing again can't undo. The bowl was "92% done, after 41:24 between 2,513 and 8,849 m", with "Stamped: Kathmandu".
- **Also seen,** each from Namche with Flame at 70 and Position at 40:

| Window | Scrolled by | What the second press changed |
|-|-|-|
| 568 by 320, touch | 618 | Flame went to 25 |
| 568 by 320, touch | 652 | Position went to 25 |
| 320 by 568, touch | 204 | Altitude went to 4,425 m |
| 375 by 667, touch | 130 | Altitude went to 2,421 m |
| 700 by 900, mouse | 116 | Altitude went to 2,898 m |

The tasting's other buttons let a second press through too. At 390 by 844, scrolled by 82, a double tap on "Next: Seashore" sent the new pot up to 6,336 m. At 1280 by 800, a double click on "Back to the pot" set a paused pot going.

**2. After a double click on "Put them back", Stir doesn't have the focus.** This one is minor.

- **Input.** At 1280 by 800, pause, serve, and double-click "Put them back".
- **Right answer.** Stir has the focus, as the ticket and README.md say, and as it does after a single click.
- **What it did.** No control had the focus.

### For the owner to decide

Each of these was seen, and follows README.md or the ticket, but could cost a cook something.

- **A slip at the tasting loses the batch for good.** One click outside the tasting throws an underdone bowl away without asking. So does pressing Enter twice on Serve, 150 ms apart, since the tasting opens with the focus on "Back to the pot". Should a tasting that offers "Put them back" be harder to close?
- **Putting back isn't the "clean start" that the ticket asks for.** A batch that was served at "6 stuck, 10% scorched" came back "10% scorched". It also keeps its lowest place, even one that the pot reached while the noodles were in the bowl: a bowl that was served on setting off downhill read "at 8,849 m", and came back as "Counts for Seashore". README.md gives the reasons. Are both wanted?
- **A notebook that can't be read vanishes without a word,** with all its stamps. Its text is kept under "notebook.unread", but nothing on the page says so or brings it back.
- **A reload or Start again loses the pot without asking,** however long it has cooked.
