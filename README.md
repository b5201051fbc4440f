# The Mountain Noodle Pot

Stir noodles through a rolling boil and carry the pot up a mountain, where the lid starts dancing at a lower heat. It's a cutaway pot on a 2D canvas, whose water is a small fluid simulation. Higher up, the boil comes sooner and the noodles stay stubborn for longer.

It's written in Stet, whose pages are experimental. It has only been tried in Chromium.

    stet run --watch    # serves it at http://127.0.0.1:8080, and needs Node 22.15 or later
    stet prove          # proves the claims
    stet test           # runs the tests, and needs Chromium
    stet release        # writes the site to site/dist

## How to use it

- **Drag in the water** to stir, and **drag the burner** to slide it. The Stir button and the Position slider do the same from a keyboard.
- **Pick a camp,** or move the Altitude slider, and the pot is carried there.
- **Put stones on the lid,** throw in a cold splash, or look through the heat camera.
- **Serve the noodles al dente** to earn a camp's stamp. A bowl counts for the lowest place that it has been. The stamps and the last twelve bowls are kept in your browser.

The cook's watch runs twenty times as fast as yours, and Fast triples that. If your device asks for less motion, the page starts paused.

## The rules

These are **proved** of every operation on a pot, in [pot.stet](site/src/pot/pot.stet). The page can change its pot only through those, or by starting a new one.

- A bubble forms or grows only where the water is at or above the boiling point for the pot's altitude.
- Neither edge of the lid rises unless the steam's push exceeds its weight, stones included. After any tick that ends with more push than weight, the lid is open.
- Every noodle keeps its 24 segments, and no segment ever gets stiffer. At each tick, a segment softens by an amount that depends only on the temperature where it is, until it's mush.

These are proved too.

- The boiling point falls with every meter of the climb.
- Noodles soften faster for each tenth of a degree from 45 to 100 °C, and not at all below that.
- The steam's push never grows in a tick in which no bubble bursts.
- Recording a bowl stamps only the camp that it counts for, only if it's al dente, and never a camp above the lowest altitude in its record. Measuring the noodles and keeping that record up to date are only tested.

The proofs are about calls that return, and don't rule out a panic. The rest is **only tested**:

- that the boiling point is within 0.2 °C of the textbook's;
- working out the temperature at a point, rounding it to tenths, and finding a segment's middle, which the claims share with the code;
- how the water flows and heats, that bubbles do form, and how noodles slump;
- that the boil comes sooner higher up, and the noodles take longer;
- the controls, the figures, the chart and samples of the canvas's pixels.

The sound is only tested not to break the page, and nobody has listened to it.

## Where it departs from a real pot

- The cook never lifts the lid, since only steam may. The spoon goes through a slot, and noodles and splashes simply arrive.
- Stones don't raise the boiling point. Real ones of this weight would add a few hundredths of a degree.
- The water never boils away, the air is always 15 °C, and noodles pass through each other.
- The boiling points are real. The rates of heating, bubbling and cooking were chosen to be good to watch.

## The code

| In site/src | What's there |
|-|-|
| pot/ | The simulation and its rules, with no vars or views |
| scene/ | The drawing on the canvas, and effects that are only for show |
| views/ | The markup |
| cook, hands, meals, noises, options | The page's state |

The page uses Stet's look, icons and dialog. It leaves out extra/data_table, since the bowls are a short list of pictures with nothing to sort, and toasts, since a verdict needs a picture and two buttons. With no icon-only buttons or shortcuts, it has no use for tooltips or widgets/shortcuts.
