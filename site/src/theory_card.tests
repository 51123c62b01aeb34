import test_tabs { css }
import ./bestiary { Creature }
import ./record { Record }
import ./setup { Setup }
import ./steps { open_saved, pick }

test "a card's preview covers no bone and no words, and moves nothing" with test_tabs {
  set_time_limit(2m)
  (first, second) = each(
    (Creature.periscope, Creature.goose),
    (Creature.sailback, Creature.mudlark),
    (Creature.committee, Creature.pincer),
  )
  tab = open_saved(Record { setup: Setup { first, second } })
  pick(tab, :thigh)
  for (width, height) in [(320, 568), (390, 800), (800, 380), (700, 900), (861, 620), (1280, 800)] {
    tab.resize(width, height)
    tab.focus(css("#crate"))
    before = tab.bounding_boxes(css(".theory svg, .picture")).map(it => (it.width, it.height))
    tab.focus(css("#tag-0"))
    expect tab.bounding_boxes(css(".theory svg, .picture")).map(it => (it.width, it.height))
      == before
    gains = tab.bounding_boxes(css(".gain"))
    expect gains.size == 2
    for box in tab.bounding_boxes(css(".theory :is([data-bone], h2, .curator)")) {
      expect not gains.any(gain => gain.overlaps(box))
    }
  }
}
