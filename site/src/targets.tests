// Where a press, a preview or a dropped bone lands, and how the tags are drawn.
import random
import test_tabs { BrowserTab, css, wait }
import ./anatomy { seat }
import ./bestiary { Creature }
import ./bones { Bone }
import ./camera { narrow_frame, wide_frame }
import ./helpers { put, wandered }
import ./layout { mounted_pose }
import ./mount { Socket }
import ./offers { offers_for }
import ./point { point }
import ./pose { Placed }
import ./record { Record }
import ./scene { mounted_scene }
import ./setup { Setup }
import ./steps { friends, open_on_a_phone, open_saved, pick, place, scores, stored_game }

with test_tabs

test "a tap on an outline chooses its socket, though another outline is near" {
  tab = open_on_a_phone(Record { setup: friends }, 390, 844)
  place(tab, :sail, "the hips, socket 4")
  place(tab, :thigh, "the hips, socket 2")
  place(tab, :ribcage, "the hips, socket 1")
  pick(tab, :sail)
  wait(1s)
  tab.finger_down(css("html"), 211.0, 392.0)
  tab.finger_up()
  expect stored_game(tab).moves.last() == put(:sail, 0, 2) and scores(tab) == ["8", "10"]
}

test "a bone that's clicked or dragged onto a socket goes there, though another outline is near" {
  is_dragged = each(false, true)
  tab = open_saved(Record { setup: Setup { rival: none } })
  tab.resize(1280, 800)
  if is_dragged {
    tab.hover("Ribcage, 1 left")
    tab.pointer_down()
    tab.hover(css(".prompt"))
  } else {
    pick(tab, :ribcage)
  }

  tab.point_at(css("html"), 470.0, 389.0)
  if not is_dragged { tab.pointer_down() }
  tab.pointer_up()
  expect stored_game(tab).moves == [put(:ribcage, 0, 2)]
}

// Places where a bone is solid, in its own coordinates, read off its drawing in shapes.stet.
fn solid_spots(bone: Bone) -> List<Point> {
  match bone {
    :hips => [point(0.0, -15.0), point(0.0, 5.0)]
    :ribcage => [point(29.0, 0.0), point(87.0, 0.0), point(33.0, 47.0), point(92.0, 47.0)]
    :sail => [point(25.0, 0.0), point(58.0, 0.0), point(23.0, -58.0), point(56.0, -41.0)]
    :spine => [point(11.0, 0.0), point(55.0, 0.0), point(31.0, -17.0)]
    :thigh => [point(20.0, 0.0), point(68.0, 0.0)]
    :taper => [point(22.0, 0.0), point(52.0, 0.0)]
    :shin => [point(4.0, 1.0), point(58.0, 2.0)]
    :wishbone => [point(18.0, 0.0), point(46.0, -22.0), point(46.0, 22.0)]
    :skull => [point(12.0, -5.0), point(60.0, -5.0)]
    :beak => [point(30.0, -6.0), point(60.0, -6.0)]
    :claw => [point(10.0, 0.0)]
    :hoof => [point(27.0, -9.0), point(27.0, 9.0)]
    :paddle => [point(23.0, 0.0), point(56.0, 0.0)]
    :wing => [point(104.0, 0.0), point(62.0, 52.0), point(28.0, 56.0)]
    :club => [point(20.0, 0.0), point(48.0, 0.0)]
  }
}

fn socket_spot(socket: Socket, placed: [Placed]) -> Point {
  host = placed[socket.piece]
  host.locate(seat(host.bone, socket.slot).at)
}

// The number of the offer that's previewed while the pointer is at this point of the picture.
fn preview_at(tab: BrowserTab, spot: Point) -> Int? {
  tab.point_at(css(".picture"), spot.x, spot.y)
  if tab.count(css(".tag.aimed")) == 0 { return none }
  (try (try tab.attribute(css(".tag.aimed"), "id")).strip_prefix("tag-")).to_int()
}

// The browser says if the pointer is on the drawn part of the outline that's previewed.
fn is_on_its_outline(tab: BrowserTab) -> Bool { tab.count(css(".aimed .outline:hover")) == 1 }

test "on any mount, a tag comes first, then a socket, then an outline, and only then a near miss" {
  set_time_limit(2m)
  seed = each(0..12)
  var dice = random.new(seed)
  (first, second) = (Creature.all[seed % 6], Creature.all[(seed + 1 + seed / 6) % 6])
  game = wandered(first, second, dice.bytes(2 + seed))
  options = game.mount.options()
  bone = options[dice.below(options.size)].bone
  (frame, width) = if seed % 2 == 0 { (narrow_frame, 390) } else { (wide_frame, 1280) }
  tab = open_saved(Record { setup: Setup { first, second, rival: none }, moves: game.mount.moves })
  tab.resize(width, 844)
  pick(tab, bone)
  wait(2s)

  pose = mounted_pose(game.mount)
  (placed, camera) = (pose.placed(), mounted_scene(pose, game.mount, frame).camera)
  offered = offers_for(bone, game, placed)
  tags = tag_spots(offered, camera, frame)
  sockets = offered.map(it => socket_spot(it.move.socket, placed))
  var chosen = List<(Point, Int)>()
  for at, spot in tags {
    expect preview_at(tab, spot) == at
    chosen.push((spot, at))
  }

  outlines = offered.flat_map(it => solid_spots(bone).map(spot => it.outline.locate(spot)))
  mounted = placed.flat_map(it => solid_spots(it.bone).map(spot => it.locate(spot)))
    + game.mount.free_sockets().map(it => socket_spot(it, placed))
  for from_hips in outlines + mounted {
    spot = camera.to_picture(from_hips)

    // These are at a tag, or else outside the picture or under its buttons.
    if tags.any(it => (it.x - spot.x).abs() < 38.0 and (it.y - spot.y).abs() < 19.0) { continue }
    if not (0.0 < spot.x < frame.width and 56.0 < spot.y < frame.height) { continue }

    shown = preview_at(tab, spot)
    distance = shown.map(at => sockets[at].distance(from_hips))
    if sockets.has(from_hips) {
      expect distance is some(it) and it < 10.0
    } else if outlines.has(from_hips) {
      expect distance is some(it) and (it < 10.0 or is_on_its_outline(tab))
    } else if distance is some(it) {
      // On a mounted bone, only a near miss of a socket counts, and on another socket nothing does.
      is_socket = game.mount.free_sockets().any(free => socket_spot(free, placed) == from_hips)
      expect it < (if is_socket { 10.0 } else { 18.0 }) or is_on_its_outline(tab)
    }

    if shown is some(at) { chosen.push((spot, at)) }
  }

  // A press does what its preview showed, for the gains on that socket's tag.
  (spot, at) = chosen[dice.below(chosen.size)]
  gains = tab.texts(css("#tag-{at} text")).map(it => it.to_int() else panic("it's a gain"))
  tab.point_at(css(".picture"), spot.x, spot.y)
  tab.pointer_down()
  tab.pointer_up()
  expect stored_game(tab).moves == game.mount.moves + [offered[at].move]
  expect scores(tab) == ["{game.score(:first) + gains[0]}", "{game.score(:second) + gains[1]}"]
}

// A thigh is in hand, and these are in the window's pixels. It's offered at the hips' right socket.
const on_the_thigh = point(530.0, 352.0)
const beside_the_thigh = point(530.0, 338.0)
const beside_the_socket = point(481.0, 355.0)

fn holding_a_thigh() -> BrowserTab {
  tab = open_saved(Record { setup: Setup { rival: none } })
  tab.resize(1280, 800)
  pick(tab, :thigh)
  tab
}

fn press(tab: BrowserTab, from: Point, to: Point) {
  tab.point_at(css("html"), from.x, from.y)
  tab.pointer_down()
  tab.point_at(css("html"), to.x, to.y)
  tab.pointer_up()
}

test "a near miss counts, and so does a click that slips on or off the outline" {
  set_time_limit(2m)
  from = each(on_the_thigh, beside_the_thigh, beside_the_socket)
  to = each(on_the_thigh, beside_the_thigh, beside_the_socket)
  tab = holding_a_thigh()
  press(tab, from, to)
  expect stored_game(tab).moves == [put(:thigh, 0, 0)]
}

test "a click that begins or ends away from its socket's outline attaches nothing" {
  (wall, other_socket) = (point(700.0, 200.0), point(407.0, 358.0))
  tab = holding_a_thigh()
  press(tab, on_the_thigh, wall)
  press(tab, wall, on_the_thigh)
  press(tab, on_the_thigh, other_socket)
  expect stored_game(tab).moves == []
}

test "a hint's star isn't hidden by a neighboring tag" {
  moves = [
    put(:spine, 0, 0), put(:ribcage, 1, 0), put(:spine, 2, 0), put(:taper, 0, 1), put(:taper, 3, 0),
    put(:club, 4, 0), put(:skull, 5, 0), put(:spine, 2, 1), put(:taper, 0, 2), put(:taper, 2, 2),
  ]
  tab = open_saved(Record { setup: Setup { second: :committee, rival: none }, moves })
  tab.resize(390, 800)
  tab.click("Hint")
  expect not tab.bounding_box(css(".star")).overlaps(tab.bounding_box(css(".tag:not(.aimed)")))
}

// offers.tests has the test that the borders keep clear of each other.
test "all that a tag shows is inside its border" {
  set_time_limit(2m)
  (count, width) = (each(0, 5, 10), each(390, 1280))
  moves = wandered(:periscope, :goose, random.new(count).bytes(count)).mount.moves
  tab = open_saved(Record { setup: Setup { rival: none }, moves })
  tab.resize(width, 800)
  tab.click("Hint")
  expect tab.count(css(".tag .star")) == 1
  for at in 0..tab.count(css(".tag")) {
    border = tab.bounding_box(css("#tag-{at} rect"))
    for box in tab.bounding_boxes(css("#tag-{at} > :not(path)")) {
      expect border.x <= box.x and box.x + box.width <= border.x + border.width
      expect border.y <= box.y and box.y + box.height <= border.y + border.height
    }
  }
}
