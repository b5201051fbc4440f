import json
import test_tabs { BrowserTab, css, wait }
import ../helpers { open_camp }
import ../pot/notebook { Journey }
import ../pot/texture { Texture, Verdict }

with test_tabs

const underdone = [
  Texture { mean: 19, firmest: 10 },
  Texture { mean: 20, firmest: 10 },
  Texture { mean: 89, firmest: 80, stuck: 3, scorch: 99 },
]

const others = [
  Texture { mean: 90, firmest: 69 },
  Texture { mean: 90, firmest: 70, softest: 161 },
  Texture { mean: 90, firmest: 70 },
  Texture { mean: 121, firmest: 100 },
  Texture { mean: 161, firmest: 100 },
  Texture { mean: 90, firmest: 70, stuck: 1 },
  Texture { mean: 60, firmest: 50, scorch: 100 },
]

expect Verdict.all.all(
  verdict => underdone.any(it => it.verdict() == verdict)
    != others.any(it => it.verdict() == verdict)
)

// Its journey takes as many words as any can.
fn taste(tab: BrowserTab, texture: Texture) {
  tab.store(:local, "samples", none)
  bowl = Bowl { texture, journey: Journey { lowest: 5364, highest: 8849, ticks: 20_000 } }
  tab.store(:local, "samples", json.encode([bowl].list()))
  wait(500ms)
  expect tab.texts(css("dialog h2")) == [texture.verdict().title]
}

test "only a crunchy or a chalky bowl has the button that puts it back, which opens with the focus" {
  set_time_limit(120s)

  tab = open_camp(window: (320, 568), has_touch: true, notebook: `{"stamps": []}`, frame_rate: 2)
  for texture in underdone {
    taste(tab, texture)
    expect tab.is_visible("Put them back") and tab.is_focused("Put them back")
  }

  for texture in others {
    taste(tab, texture)
    expect not tab.is_visible("Put them back") and tab.is_focused("Back to the pot")
  }
}

test "at 320 by 568, every tasting shows all its buttons without scrolling" {
  set_time_limit(240s)

  // These lead on to Kathmandu, to Base Camp again, and to no camp.
  stamps = each("[0]", "[0, 1400, 3440]", "[0, 1400, 3440, 5364, 8849]")
  notebook = `{"stamps": ` + stamps + "}"

  // A touch screen has taller buttons.
  tab = open_camp(window: (320, 568), has_touch: true, notebook: notebook, frame_rate: 2)
  for textures in [underdone[..], others[..]] {
    for texture in textures {
      taste(tab, texture)
      card = tab.bounding_box(css("dialog"))
      expect 0.0 <= card.y <= tab.bounding_box(css("dialog .bowl")).y
      expect card.y + card.height <= 568.0 and not tab.overflows_horizontally(css("dialog"))
      for button in tab.bounding_boxes(css("dialog button")) {
        expect card.y <= button.y and button.y + button.height <= card.y + card.height
        expect 0.0 <= button.x and button.x + button.width <= 320.0
      }
    }
  }
}
