# The Mountain Noodle Pot

This page is a toy about cooking at altitude. You stir noodles in a cutaway pot, whose water is a small fluid simulation, and carry it up a mountain. Higher up, the boil comes sooner and the noodles stay stubborn for longer. The goal is to serve them al dente at all five camps, each of which stamps your notebook.

## Earn your first stamp

The page is written in Stet, and needs Node 22.15 or later. Run this in the project's folder:

    stet run --watch

1. Open http://127.0.0.1:8080, and press **Start again with cold water**. Leave the sliders as they are.
2. Press **Stir** about every three seconds, so that nothing sticks.
3. After about 50 seconds, the narrator at the foot of the picture says "The noodles are al dente. Serve them!" Press **Serve** within two seconds.

A tasting opens, and says "Al dente", "Springy all the way through." and "Stamped: Seashore". Its **Next** button sets up a new pot at another camp.

You can also drag in the water to stir, and drag the burner to slide it. The Stir button and the Position slider do the same from a keyboard. Pick a camp or move the Altitude slider, and the pot is carried there. Try stones on the lid, a cold splash and the heat camera too.

## The rules

Each rule is given once, under the way that it's checked. One that's **proved** holds for every input, within [the limits below](#where-the-proofs-stop). One that's **only tested** has been tried on examples.

Times are on the cook's watch, unless they're called real. A tick is one step of the simulation, and takes a third of a second on that watch.

### The boil and the lid

These are proved:

- A new pot has no bubbles, steam or noodles, and its lid is shut.
- The boiling point falls with every meter of the climb.
- A bubble forms or grows only where the water is at or above the boiling point for the pot's altitude. One that lasts a tick does grow there, up to its largest size, and shrinks anywhere else.
- Neither edge of the lid rises unless the steam's push exceeds the lid's weight, stones included. The push only grows when a bubble bursts at the surface.
- If a tick ends with more push than weight, the lid is open. In any other tick, an open lid comes down a little.
- The narrator is told that the lid is dancing whenever it's up.

These are only tested:

- The water flows and heats, bubbles do form, and the narrator finds the right words.
- At every meter, the boiling point is within 0.2 °C of the textbook's. Higher up, the boil comes sooner and the noodles take longer.
- The lid's figures add "so it's falling" just when it's up with no more push than weight. They're rounded down to whole grams, so a lid can rise while they read the same.

### Cooking

These are proved:

- A pot has 14 noodles or none. Every noodle keeps its 24 segments, and no segment ever loses softness.
- At each tick, a segment softens by an amount that depends only on the temperature where it is, until it's mush. It softens faster for each tenth of a degree from 45 to 100 °C, and not at all below that.
- A softer segment is never stiffer, and is limp from a third of the way to al dente. The code that moves a noodle is given each segment's own stiffness.
- While noodles are in the pot, only a tick softens, moves, sticks, frees or scorches them.
- Noodles only leave all together, by the Serve button. They only go into an empty pot, either by being put back or as dry ones that are free and unscorched.
- Once the page is open, only Start again and a tasting's Next or Try again make a new pot.

These are only tested:

- Noodles slump as they cook. A bent one springs back less the longer it has cooked, and an overcooked one moves exactly as a limp one does.
- Start again or a reload loses the pot without asking. Apart from serving, no other control sets the noodles back.

### Sticking and scorching

These are proved:

- A segment only sticks while it's settling, which means that it's at least 30% done and its middle is in the lowest sixth of the water.
- A stuck noodle stays stuck, by the same segment and at the same place, until it's served or the spoon scrapes that segment. Scraping frees it, and restarts the wait of all its segments. Only a spoon that's held, moving and close by can scrape.
- A segment's scorch never goes down, and only goes up while it's stuck within reach of a lit flame.

These are only tested:

- A segment sticks after two unbroken minutes of settling, and time above a lit flame counts double. A flame reaches a seventh of the pot's width to each side, however low it's turned.
- A noodle sticks by the deepest segment that qualifies, and then by the first. The rest sways without stretching, and all of it cooks as before.
- A held, moving spoon does scrape each segment whose middle it sweeps, and restarts that segment's wait. One that's slower than about a pixel in a real second counts as still, and one that's held still comes to a stop.
- A drag reaches the corners. One press of Stir scrapes the whole bottom within 90 seconds, unless you take the spoon in hand, and another press makes the stir go on longer.
- A segment scorches in proportion to the flame's heat below it, up to 100%. That takes four minutes over the middle of a full flame, at any altitude.
- A green ring marks each stuck place, and a segment browns and then blackens. A press within 16 screen pixels of a ring's middle takes the spoon, even below the pot.
- The noodles' control counts the stuck noodles and gives the worst scorch, rounded down. Unless time is paused, the narrator adds that they're scorched, catching or sticking, whichever applies first.
- At every camp, with Flame at 70 and Position at 40, a stirred batch comes out al dente and a neglected one never does.

### Verdicts and stamps

A bowl is judged by its figures, which are whole percents rounded down. These are proved:

- A bowl is "Scorched" if its worst scorch is 100%, however done it is.
- Any other is "Al dente" if its mean is from 90% to 120% done, its segments are from 70% to 160%, and none is stuck. If it only fails by a stuck noodle, it's "Clumped". No bowl passes as al dente with a segment that breaks those limits, or that's stuck or fully scorched.
- The pot remembers the lowest and highest altitude that it has been at since the noodles went in dry, even while time is paused or they're in the bowl. Their time counts the ticks that they spend in the pot, and only dry noodles restart it.
- A bowl counts for the highest camp at or below that lowest altitude. So noodles that were cooked by the sea can never earn the summit's stamp.
- A new notebook is empty. Recording an al dente bowl stamps the camp that it counts for. Nothing else earns a stamp, and none is ever lost. The notebook keeps the latest twelve bowls, in order.
- The notebook only records a bowl that has just been taken from the pot, with those noodles' own figures and lowest altitude. No control can write its stamps directly or make an empty notebook.

These are only tested:

- A bowl's figures are worked out rightly. A slip in its mean or its worst scorch, or a segment or a count that's reported as worse than it is, could stamp a chalky bowl, deny a good one its stamp, or let a scorched one go back.
- With the right mean and a segment outside the limits, a bowl is "Patchy".
- The noodles' control names the camp that they count for, and so does a stamp in the tasting. The control also says if starting again would count for a higher one.
- Every served bowl is recorded in your browser, and is still there after a reload. Bowls that were saved before segments had an upper limit, or before noodles could stick, keep their verdicts and stamps.
- A saved notebook that can't be read is put aside without a word. The page shows an empty one, and at the next bowl the old text is kept under "notebook.unread".

### Putting noodles back

These are proved:

- The pot takes back the last bowl that was served if it was judged under 90% done and not fully scorched. It takes no other, and takes that one only once. It never has both noodles and a bowl.
- Emptying the bowl or adding dry noodles ends the chance. Only a tasting empties it, and only "Put them back" returns it. That button can't reach the storage that holds the notebook.
- All 14 noodles return. Each segment lies where it lay, and is exactly as done and as scorched as it was. None is stuck or has begun to settle. Nothing else about the pot changes, so the batch keeps its time and its lowest altitude.

These are only tested:

- The tasting of a "Crunchy" or "Chalky" bowl, and of no other, has "Put them back". It opens with the focus there, and ignores a press outside it. Other tastings open on "Back to the pot".
- "Back to the pot", "Next", "Try again" and Escape give the bowl up without asking. Apart from those, only the browser's Back or leaving the page ends the offer.
- The button does return the noodles, at rest, and moves the focus to Stir. It leaves the water, the burner, the lid and the pace alone.
- A batch can go back as often as it's served underdone, and each serving is another bowl.

### Time

These are only tested:

- The watch runs twenty times as fast as a real one, and Fast triples that. Fast only makes the same things happen sooner, so the climb from the sea to the summit takes a minute at either pace.
- Nothing cooks, sticks or scorches while time is paused. That climb then takes three real seconds, and none on the watch.
- If your device asks for less motion, the page starts paused.

### Fingers and double presses

These are proved:

- A finger's move only starts to drag a slider if it has gone further across than up or down, and never once the slider has been told that the page is scrolling.
- Before a tasting empties its bowl, puts it back or starts a new pot, it tells the page to ignore a repeat of that press.

These are only tested:

- A finger on a slider does nothing until it lifts or moves. If it lifts where it landed, that's a tap, and sets the slider. Otherwise its first few pixels decide. A drag keeps the page still, and any other move leaves the slider alone until the finger lifts, and can scroll the page. A finger that lands while the page is scrolling or coasting leaves the slider alone too.
- After a press closes a tasting, another that begins within half a real second and 16 screen pixels of its release does nothing, however long it's held. The focus stays where the first left it. For a key, a repeat is the same key on the control that was given the focus. A later press, one further off, or one on the next tasting works as usual.
- Holding Enter on Serve serves one bowl.

### The picture and the layout

It's proved that every picture is given the pot's own lid, bubbles and noodles, and no others. It places each end of the lid at that edge's height, paints a bubble at its own radius, and traces all 24 segments of a noodle.

These are only tested:

- A bubble's pixels reach its radius and stop within a unit of it. Each plain shape and each noodle is drawn at its given size.
- The lid's picture stays shut over weak steam and tilts the right way, and steam puffs only from a raised edge.
- A served bowl is drawn at least half as bent as its noodles were in the pot, and a clumped or scorched one looks it.
- The controls work, and the figures, the gauges and the chart follow the pot.
- The page is laid out for windows from 320 by 200 pixels. From 320 by 568 upright and 568 by 320 sideways, the goal is shown, and the picture shrinks or shifts so that no words or scale lie over the pot or the burner.
- With text at 16 pixels, every tasting's buttons show without scrolling on a touch screen of 320 by 568.
- With text at up to 20 pixels, in a window from 320 pixels wide, every control and its figures fit across, and the page doesn't scroll sideways. They stack where they have to, and a tasting may then scroll down to its buttons.

## Where the proofs stop

The claims on a pot cover every method in [pot.stet](site/src/pot/pot.stet), and those in [app.stet](site/src/app.stet) cover every control, including any that's added later. It's also proved that no index, range or whole-number sum in the page's own code can fail, apart from three 64-bit counts of ticks. But the proofs have limits.

- They're about calls that return, and don't rule out a panic inside Stet's libraries or an error from the browser. Those about the page rely on Stet's model of pages, which is experimental.
- They end at the calls to our own drawing helpers, and say nothing of the canvas's pen or its pixels.
- They share with the code its ways of finding the temperature at a point and the middle of a segment, which are only tested.
- Code in cook.stet or meals.stet could keep a copy of the pot or the notebook and restore it later, and a task could make the opening pot or an empty notebook again. A plain function in pot.stet or notebook.stet could change one as no method may, and any code could write to the browser's storage. None of these happens today. So tests also watch the running page's own pot as each control is worked, for the rules on bubbles, the lid and softness at every camp, and for those on scraping and scorching.

## Tried by hand, or not at all

- The page has only been tried in Chromium. Touches were emulated, and no real phone has been tried.
- Stopping a coasting page with a finger, the browser's Back, and the browser's own setting for text size have only been tried by hand. The tests set the page's root size to 16, 18 and 20 pixels.
- No test takes the spoon in hand in the middle of a Stir.
- The sound is only tested not to break the page, and nobody has listened to it. Measured by hand, the hardest boil peaks at about a third of full volume.

## Where it departs from a real pot

- The cook never lifts the lid, since only steam may. The spoon goes through a slot, and noodles and splashes simply arrive.
- Stones don't raise the boiling point. Real ones of this weight would add a few hundredths of a degree.
- A noodle sticks where it lies in the heap, which may be a little above the metal.
- The water never boils away, the air is always 15 °C, and noodles pass through each other.
- The boiling points are real. The rates of heating, bubbling and cooking were chosen to be good to watch.

## The code

    stet prove             # proves the claims
    stet test --scripts    # runs the tests and the bench, and needs Chromium
    stet release           # writes the site to site/dist

| In site/src | What's there |
|-|-|
| app.stet | This is the page, with the claims that bind every control. |
| pot/ | This is the simulation and its rules, with no vars or views. pot.stet has the whole pot and the bowl that was served from it, motion.stet moves a noodle, and texture.stet judges a batch. |
| gestures/ | These rules say what a finger or a second press means. |
| cook.stet, hands.stet | These hold the running pot and its pace, and what the cook is holding. |
| meals.stet | This serves a bowl, saves the notebook and picks the next camp. |
| presses.stet | This ignores the second half of a double press. |
| noises.stet, options.stet | These hold the sound and the heat camera's switch. |
| views/ | This is the markup. tasting.stet is the dialog, controls.stet is the panel, and pages.stet is the notebook. A new control should use pressable.stet or slider.stet. |
| scene/ | This draws on the canvas, with some effects that are only for show. |

A file's tests are beside it. So stamps are tested in meals.tests, double presses in presses.tests, putting back in views/tasting.tests, the "Counts for" line in views/controls.tests, and saved notebooks in views/pages.tests. The page's tests share helpers.tests, and the pot's share pot/helpers.tests. Spec functions, the plain numbers in claims and the tests' own figures repeat the code on purpose, so that one slip can't change both.

A page test can't read the page's vars, enlarge its text, or draw one thing by itself. So [test/bench.sh](test/bench.sh) copies the page, adds the views in test/bench, and runs their tests there. [test/boil.sh](test/boil.sh) runs the longest of those, and [test/large_text.sh](test/large_text.sh) runs those with larger text. None of that ships.

The page uses Stet's look, icons and dialog. It leaves out extra/data_table, since the bowls are a short list of pictures with nothing to sort, and toasts, since a verdict needs a picture and buttons. It leaves out widgets/range_slider too, which has two thumbs and the browser's own way with a finger. With no icon-only buttons or shortcuts, it has no use for tooltips or widgets/shortcuts.
