// What the page tests do again and again.
import json
import test_tabs { BrowserTab, css, open_blank_tab, wait }
import ./bones { Bone }
import ./helpers { footstool, four_hooves }
import ./record { Record }
import ./setup { Setup }

// An open page hears of these two as it would of another tab's writes.
pub fn store_game(tab: BrowserTab, game: Record) { tab.store(:local, "game", json.encode(game)) }

pub fn store_wall(tab: BrowserTab, posters: [Record]) {
  tab.store(:local, "escaped", json.encode(posters))
}

pub fn stored_game(tab: BrowserTab) -> Record {
  json.try_decode<Record>(tab.stored(:local, "game") else "") else panic("a game is saved")
}

pub fn stored_wall(tab: BrowserTab) -> List<Record> {
  text = tab.stored(:local, "escaped") else return []
  json.try_decode<List<Record>>(text) else panic("the wall can be read")
}

// A tab that has loaded this saved game. With no sound, the simulated browser will do.
pub fn open_saved(game: Record, has_sound: Bool = false) -> BrowserTab {
  tab = open_blank_tab()
  if not has_sound { tab.store(:local, "muted", "true") }
  store_game(tab, game)
  tab.visit("/")
  tab.set_frame_rate(2)
  tab
}

// A touch screen has to be there before the page loads. It needs Chromium, so the sound stays on.
pub fn open_on_a_phone(game: Record, width: Int, height: Int) -> BrowserTab {
  tab = open_blank_tab()
  tab.add_touch_screen()
  tab.resize(width, height)
  store_game(tab, game)
  tab.visit("/")
  tab
}

pub fn reload_with(tab: BrowserTab, game: Record) {
  store_game(tab, game)
  tab.reload()
}

pub const friends = Setup { second: :sailback, rival: none }

// Dr. Cobalt's Periscope has just beaten Prof. Rust's Sailback, 16 to 12.
pub fn after_the_usual_first_game() -> BrowserTab {
  tab = open_saved(Record { setup: friends })
  build_footstool(tab, four_hooves)
  tab
}

pub fn debate_line(tab: BrowserTab) -> Text { tab.texts(css(".caption .debate")).join("") }

pub fn totals(tab: BrowserTab) -> List<Text> { tab.texts(css(".theory .total")) }

pub fn scores(tab: BrowserTab) -> List<Text> { tab.texts(css(".score strong")) }

pub fn prompt(tab: BrowserTab) -> Text { tab.texts(css(".prompt")).join("") }

// The bones on the mount, without the hips.
pub fn bone_count(tab: BrowserTab) -> Int { tab.count(css(".mounted-bones [data-bone]")) - 1 }

pub fn bones_in_crate(tab: BrowserTab) -> Int {
  tab.texts(css(".compartment .left"))
    .sum(it => it.replace("×", "").to_int() else panic("it's a count"))
}

pub fn hall_position(tab: BrowserTab) -> Text? { tab.attribute(css(".post"), "transform") }

pub fn pick(tab: BrowserTab, bone: Bone) { tab.click(css(".compartment .name", text: bone.label)) }

// The tag whose label begins "Attach to" and then this.
pub fn tag(place: Str) -> Text { css(".tag[aria-label^='Attach to {place}']") }

pub fn place(tab: BrowserTab, bone: Bone, where_to: Str) {
  pick(tab, bone)
  tab.click(tag(where_to))
}

// Attaches the nth bone that fits, counting round, to the first socket that takes it.
pub fn play_any(tab: BrowserTab, n: Int) {
  names = tab.texts(css(".compartment:not(.no-fit) .name"))
  tab.click(css(".compartment .name", text: names[n % names.size]))
  tab.click(css("#tag-0"))
}

pub fn wait_for_rival() { wait(2s) }

// Follows the hints until nothing fits.
pub fn play_to_the_end(tab: BrowserTab) {
  while tab.count(css(".afterward")) == 0 {
    if tab.is_disabled("Hint") {
      wait(1700ms)
    } else {
      tab.click("Hint")
      tab.click(css(".tag.aimed"))
    }
  }
}

// Two people share the page, with the Marsh Periscope against this creature.
pub fn start_with_a_friend(tab: BrowserTab, second: Str) {
  tab.click("New game")
  tab.click("A friend")
  tab.click("{second}, moving second")
  tab.click("Open the crate")
}

// Begins the game that New game suggests.
pub fn open_a_crate(tab: BrowserTab) {
  tab.click("New game")
  tab.click("Open the crate")
}

// Makes the moves of `footstool(feet)` on the page. It's the shortest kind of game.
pub fn build_footstool(tab: BrowserTab, feet: [Bone]) {
  for socket in 1..=4 { place(tab, :thigh, "the hips, socket {socket}") }
  for at, foot in feet { place(tab, foot, "bone {at + 1},") }
}

// The rows of the standings that have anything in them, each as its cells with " | " between.
// Those are the players, and then won, drawn, lost and won with help.
pub fn standings_shown(tab: BrowserTab) -> List<Text> {
  tab.click("Escaped")
  cells = tab.texts(css(".standings td"))
  expect cells.is_empty() == tab.has_text(css(".standings"), "No debate has been finished yet.")
  tab.click("Close")
  cells.chunks(5).filter(row => row[1..].any(it => it != "0")).map(row => row.join(" | "))
}

pub fn poster_count(tab: BrowserTab) -> Int {
  tab.click("Escaped")
  count = tab.count(css(".poster"))
  tab.click("Close")
  count
}

// The latest poster is number 1.
pub fn poster_button(number: Int) -> Text { css(".poster:nth-child({number}) button") }

// The buttons on the usual game's poster, and on that of the same game with four claws.
pub const periscope_button = "Bring it back: Marsh Periscope, Dr. Cobalt won 16 to 12"
pub const sailback_button = "Bring it back: Sunday Sailback, Prof. Rust won 16 to 12"

pub fn bring_back(tab: BrowserTab, number: Int) {
  tab.click("Escaped")
  tab.click(poster_button(number))
}

// Each has a seed of its own. The oldest is Dr. Cobalt's Periscope, and the rest are Sailbacks.
pub fn full_wall() -> List<Record> {
  List.filled_by(24, at => Record {
    setup: friends,
    seed: at,
    moves: footstool(List.filled(4, if at == 23 { Bone.hoof } else { Bone.claw })),
  })
}
