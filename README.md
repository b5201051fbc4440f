# The Mountain Noodle Pot

Stir noodles through a rolling boil and carry the pot up a mountain, where the lid starts dancing at a lower heat. It's a cutaway pot on a 2D canvas, whose water is a small fluid simulation. Higher up, the boil comes sooner and the noodles stay stubborn for longer.

It's written in Stet, whose pages are experimental. It has only been tried in Chromium.

    stet run --watch    # serves it at http://127.0.0.1:8080, and needs Node 22.15 or later
    stet prove          # proves the claims
    stet test           # runs the tests, and needs Chromium. With --scripts, the bench's too
    stet release        # writes the site to site/dist

## How to use it

- **Drag in the water** to stir, and **drag the burner** to slide it. The Stir button and the Position slider do the same from a keyboard. A press within 16 screen pixels of a green ring's middle takes the spoon, even below the pot.
- **Pick a camp,** or move the Altitude slider, and the pot is carried there.
- **Put stones on the lid,** throw in a cold splash, or look through the heat camera. Whenever the lid is up and the push doesn't exceed its weight, its figures add "so it's falling". They're rounded down to whole grams, so a lid can rise while they read the same.
- **Serve the noodles al dente** to earn a camp's stamp. A bowl counts for the lowest place that it has been, even while time was paused. The noodles' control names that camp, and says so if starting again would count for a higher one. The stamps and the last twelve bowls are kept in your browser.

Noodles are al dente when their mean is from 90% to 120% done, and every segment is from 70% to 160%. With the right mean and a segment outside that, they're "Patchy", and earn no stamp. Bowls that were saved before there was an upper limit keep their verdicts and stamps.

### Sticking and scorching

Times are on the cook's watch, and nothing sticks or scorches while it's paused.

- **Sticking.** A segment is settling while it's at least 30% done and its middle is in the lowest sixth of the water. It sticks after two unbroken minutes of that, and time above a lit flame counts double. "Above a flame" is wherever its heat reaches the floor, which is a seventh of the pot's width to each side, however low it's turned. A noodle sticks by one segment: the deepest that qualifies, then the first. That segment stays put, the rest sways, and all of it cooks as before.
- **Scraping.** A held, moving spoon restarts the count of each segment whose middle it sweeps. If that one is stuck, the noodle is freed and all its counts restart. Nothing else frees it while it's in the pot. A spoon that's slower than about a pixel in one of your seconds is held still. One press of Stir scrapes the whole bottom within 90 seconds, unless you take the spoon in hand. Pressing it again makes the stir go on longer.
- **Scorching.** A stuck segment above a lit flame scorches in proportion to the flame's heat below it: in four minutes over the middle of a full flame, at any altitude. Each segment keeps its scorch, up to 100%.
- **Serving.** With a segment at 100%, a bowl is "Scorched", however done it is. Otherwise, one that would be al dente but has a stuck noodle is "Clumped". Neither earns a stamp. Bowls that were saved before noodles could stick keep their verdicts and stamps.
- **What you see.** A green ring marks each stuck place, and a segment browns and then blackens. The noodles' control counts the stuck noodles and gives the worst scorch, rounded down. Unless time is paused, the narrator adds that they're scorched, catching or sticking, whichever applies first.

### Putting noodles back

- **The offer.** The tasting of a "Crunchy" or "Chalky" bowl, and of no other, has "Put them back". It opens with the focus on that button, and ignores a press outside it. "Back to the pot", "Next", "Try again" and Escape give the bowl up without asking. Apart from those, only the browser's Back or leaving the page can end the offer. A bowl goes back once at most, and only into an empty pot, but a batch can go back as often as it's served underdone.
- **What comes back.** That bowl's 14 noodles return, each lying at rest where it lay, and each segment exactly as done as it was. The batch's time goes on from the bowl's. None is stuck, and each has its full time again before it sticks. The focus moves to Stir.
- **What's left alone.** The water, the burner, the lid, the pace and the notebook don't change. The next serving is another bowl.
- **What isn't a clean start.** Each segment keeps its scorch, since a scorch never goes down. The batch still counts for the lowest place that it has been since it went in dry, in the pot or in the bowl. Otherwise noodles that were cooked by the sea could be served and put back on the summit, and earn its stamp.

### Fingers, double presses and larger text

- **A finger on a slider** does nothing until it lifts or moves. If it lifts where it landed, that's a tap, and sets the slider. Otherwise its first few pixels decide: more across than up or down drags the slider, and the page stays still. Any other way leaves the slider alone until the finger lifts, and can scroll the page. A finger that lands while the page is scrolling or coasting leaves it alone too.
- **A double press.** After a press closes a tasting, another that begins within half a second and 16 screen pixels of its release does nothing, however long it's held. The focus stays where the first left it. For a key, that means the same key again, on the control that was given the focus. A later press, one further off, or one on the next tasting works as usual.
- **Larger text.** With the browser's text at up to 20 pixels, in a window from 320 pixels wide, every control and its figures fit across, and the page doesn't scroll sideways. Where there's no room for them side by side, they stack. A tasting may then scroll down to its buttons.

### Time and saving

The cook's watch runs twenty times as fast as yours, and Fast triples that. Fast only makes the same things happen sooner, so the climb from the sea to the summit takes a minute on the watch at either pace. Paused, it takes three of your seconds and none on the watch. If your device asks for less motion, the page starts paused.

A reload or Start again loses the pot without asking. A saved notebook that can't be read is put aside without a word: the page shows an empty one, and at the next bowl the old text is kept under "notebook.unread".

## The rules

### Proved of the pot

These hold for every method of a pot in [pot.stet](site/src/pot/pot.stet), including any that's added later. A tick is one step of the simulation, and a third of a second on the cook's watch. A new pot has no bubbles, steam or noodles, and its lid is shut.

- **Bubbles.** A bubble forms or grows only where the water is at or above the boiling point for the pot's altitude.
- **The lid.** Neither edge rises unless the steam's push exceeds the lid's weight, stones included. The push only grows when a bubble bursts at the surface. If a tick ends with more push than weight, the lid is open. In any other tick, an open lid comes down a little.
- **Noodles.** Every noodle keeps its 24 segments, and no segment ever loses softness. At each tick, a segment softens by an amount that depends only on the temperature where it is, until it's mush. Nothing else softens it.
- **In and out.** Noodles only leave by being served, and all together. They only go into an empty pot, either as 14 dry ones that are free and unscorched, or by being put back. While they're in it, only a tick moves, sticks, frees or scorches them.
- **Sticking.** A stuck noodle stays stuck, by the same segment and at the same place, until it's served or the spoon scrapes that segment, which frees it. Only a spoon that's held, moving and close by can scrape. That such a spoon does scrape is only tested.
- **Scorching.** A segment's scorch never goes down, and only goes up while it's stuck within reach of a lit flame.
- **Which bowls go back.** The pot takes back the last bowl that was served if it was judged under 90% done and not fully scorched. It takes no other, and takes that one only once. Emptying the bowl or adding dry noodles ends the chance.
- **What comes back.** All 14 noodles return. Each segment is exactly as done and as scorched as it was, and lies where it lay. None is stuck or has begun to settle. Taking them back changes nothing else about the pot.
- **The journey.** The pot remembers the lowest and highest altitude that it has been at since the noodles went in dry, even while time is paused or they're in the bowl. Their time counts the ticks that they spend in the pot, and only adding dry noodles restarts it.

Whatever function changes it, method or not, a pot has 14 noodles or none, and never has a bowl to put back while it has noodles.

### Proved of its parts

- A softer segment is never stiffer, and is limp from a third of the way to al dente. The code that moves a noodle is given each segment's own stiffness. How the noodle then moves is only tested.
- A bubble that lasts a tick grows in boiling water, up to its largest size, and shrinks in any other.
- A segment only sticks if it's at least 30% done and in the lowest sixth of the water. Freeing a noodle restarts every segment's wait. That it sticks after its two minutes, no sooner and no later, is only tested, and so is which segment sticks.
- The boiling point falls with every meter of the climb.
- Noodles soften faster for each tenth of a degree from 45 to 100 °C, and not at all below that.
- The narrator is told that the lid is dancing whenever it's up. Choosing the words for that is only tested.
- A finger's move only starts a drag on a slider if it has gone further across than up or down, and never once the page is scrolling. Hearing from the browser that it's scrolling, and keeping the slider still, are only tested.
- A new notebook is empty. It never loses a stamp, or gains one without an al dente bowl. It keeps the latest twelve bowls, in order.
- Recording an al dente bowl stamps the camp that it counts for, and no other. That's never a camp above the lowest place that it has been.
- An al dente bowl has no stuck noodle, no fully scorched segment, and no segment under 70% or over 160% done, in whole percents rounded down.

### Proved of the page

- Only the Serve button takes noodles out of the pot. Once the page is open, only Start again and a tasting's Next or Try again make a new pot. Both rules are in [app.stet](site/src/app.stet), and cover any control that's added later.
- Only the "Put them back" button returns noodles to the pot, and it can't reach the storage that holds the notebook. That the button does return them, and leaves the water, the burner and the lid alone, is only tested.
- Only a tasting empties the bowl, and clearing one away leaves nothing to put back. That a press outside doesn't end the offer, and that "Back to the pot", Escape and a reload do, are only tested.
- Every way of closing a tasting first tells the page to ignore a repeat of that press. That the repeat then does nothing is only tested.
- The notebook only records a bowl that has just been taken from the pot, with those noodles' own doneness and lowest altitude. No control can write its stamps directly or make an empty notebook. That every served bowl is recorded, and is still there after a reload, is only tested.
- A served bowl counts for the camp that the pot gave for its noodles. Naming that camp, in the controls and in the tasting, is only tested, and so is the offer to start again.
- Every picture is given the pot's own lid, bubbles and noodles, and no others. It places each end of the lid at that edge's height, whatever the steam is doing. It paints a bubble at its own radius, and traces all 24 segments of a noodle.
- No index, range or whole-number sum in the page's own code can fail, apart from three 64-bit counts of ticks.

### Where the proofs stop

- The rules on stamps and on putting back go by a bowl's figures. Working out its mean, its worst scorch and its count of stuck noodles is only tested. So is that its firmest and softest segments aren't reported as worse than they are. A slip there could let a scorched bowl go back, stamp a chalky one, or deny a good one its stamp.
- The proofs are about calls that return. They don't rule out a panic inside Stet's libraries, or an error from the browser.
- Those about the page rely on Stet's model of pages, which is experimental.
- They end at the calls to our own drawing helpers. No claim covers what's done with the canvas's pen, or the pixels.
- Code in cook.stet or meals.stet could keep a copy of the pot or the notebook and put it back later, and a task could make the opening pot or an empty notebook again. A function in pot.stet or notebook.stet that isn't a method could change one in ways that no method may, and any code could write to the browser's storage. None of these happens today. A test works the page's controls over half-cooked noodles, to see that only serving and starting again set them back.

### Only tested

- the three rules on the pot that the running page holds, whatever code changes it: at every camp, through a boil, as each control is worked;
- that on the running page, only a spoon that has really moved frees a noodle, only the flame scorches one, and nothing does while it's paused;
- how fast a segment scorches, that all of a flame's width counts, and that the rest of a stuck noodle sways without stretching;
- that a drag reaches the corners, that Stir scrapes the whole bottom in time, and that a spoon that's held still comes to a stop;
- that at every camp, with Flame at 70 and Position at 40, a stirred batch comes out al dente and a neglected one never does;
- which tastings offer "Put them back", and that it leaves the pace alone, brings the noodles back at rest and moves the focus to Stir;
- that a press within 16 screen pixels of a ring takes the spoon, and one just beyond that doesn't;
- that a touch which scrolls the page leaves every slider alone, and that a tap or a sideways drag sets it. The touches are emulated, and no real phone has been tried. A finger that stops a coasting page was only tried by hand;
- that the second half of a double press does nothing, whatever the tasting covered, and that a later or further one works;
- which button of a tasting opens with the focus, and that a held Enter serves one bowl;
- that every tasting's buttons show without scrolling on a touch screen of 320 by 568, with text at 16 pixels;
- that the controls fit across with text at 16, 18 and 20 pixels. The tests set the page's root size, and the browser's own setting was tried by hand;
- showing the count of stuck noodles and the worst scorch, the narrator's warnings, the rings, the browning, and the pictures of clumped and scorched bowls;
- that the boiling point is within 0.2 °C of the textbook's, at every meter;
- working out the temperature at a point, and finding a segment's middle, which the claims share with the code;
- how the water flows and heats, and that bubbles do form;
- how noodles slump, that a bent one springs back less the longer it has cooked, and that an overcooked one moves exactly as a limp one does;
- that a served bowl is drawn at least half as bent as its noodles were in the pot;
- that the boil comes sooner higher up, and the noodles take longer;
- that the same steps give the same pot on Play and on Fast, and that a climb keeps time with the watch;
- that a bubble's pixels reach its radius and stop within a unit of it, and that each plain shape and a noodle are drawn at their given sizes;
- that the lid's picture stays shut over weak steam and tilts the right way, and that steam puffs only from a raised edge;
- the layout, in windows from 320 by 200 pixels up. From 320 by 568 upright and 568 by 320 sideways, the goal is shown, and no words or scale lie over the pot or the burner. The picture shrinks or shifts to leave them room;
- that the lid is said to be falling just when it's up with no more push than weight;
- the controls, the figures, the chart and other samples of the canvas's pixels.

The sound is only tested not to break the page, and nobody has listened to it. Measured by hand, the hardest boil peaks at about a third of full volume.

## Where it departs from a real pot

- The cook never lifts the lid, since only steam may. The spoon goes through a slot, and noodles and splashes simply arrive.
- Stones don't raise the boiling point. Real ones of this weight would add a few hundredths of a degree.
- A noodle sticks where it lies in the heap, which may be a little above the metal.
- The water never boils away, the air is always 15 °C, and noodles pass through each other.
- The boiling points are real. The rates of heating, bubbling and cooking were chosen to be good to watch.

## The code

| In site/src | What's there |
|-|-|
| pot/ | The simulation and its rules, with no vars or views |
| scene/ | The drawing on the canvas, and effects that are only for show |
| gestures/ | The rules on what a finger or a second press means |
| views/ | The markup |
| cook, hands, meals, noises, options, presses | The page's state |

A page test can't read the page's vars, enlarge its text, or draw one thing or one tasting by itself, so [test/bench.sh](test/bench.sh) copies the page, adds the views in test/bench, and runs their tests there. [test/boil.sh](test/boil.sh) runs the longest of those, and [test/large_text.sh](test/large_text.sh) those with larger text. None of that ships.

The page uses Stet's look, icons and dialog. It leaves out extra/data_table, since the bowls are a short list of pictures with nothing to sort, and toasts, since a verdict needs a picture and buttons. It leaves out widgets/range_slider too, which has two thumbs and the browser's own way with a finger. With no icon-only buttons or shortcuts, it has no use for tooltips or widgets/shortcuts.
