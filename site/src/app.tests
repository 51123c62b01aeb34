import test_tabs { BrowserTab, css, open_tab }

with test_tabs

fn scores(tab: BrowserTab) -> List<Text> { tab.texts(css(".score strong")) }

test "a bone from the crate goes on the mount, and both theories score it" {
  tab = open_tab("/")
  expect scores(tab) == ["0", "0"] and tab.count(css(".tag")) == 0
  tab.click("Spine, 3 left")
  expect tab.count(css(".tag")) == 4
  tab.click("Attach to the hips, socket 2: Marsh Periscope +3, Dread Goose +1")
  expect scores(tab) == ["3", "1"] and tab.is_visible("Spine, 2 left")
  expect tab.count(css(".tag")) == 0 and tab.count(css(".skeleton [data-bone=spine]")) == 1
}

// Attaches the nth bone that fits, counting round, to the first socket that takes it.
fn play_any(tab: BrowserTab, n: Int) {
  names = tab.texts(css(".compartment:not(.no-fit) .name"))
  tab.click(css(".compartment .name", text: names[n % names.size]))
  tab.click(css(".tag:nth-child(1 of .tag)"))
}
