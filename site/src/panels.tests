// Where the panels are, above all on a phone once the view of the whole drum has settled. Most of
// these have a touch screen, since that gets larger buttons, which leave less room.
import test_tabs { BoundingBox, BrowserTab, becomes_true, css, wait }
import ./rules/camera { Camera }
import ./rules/drum
import ./rules/houses
import ./rules/lens { Lens, hull_thickness }
import ./rules/oddity { Oddity }
import ./rules/place { Destination, Place }
import ./rules/vector { Vector }
import ./rules/view { View }
import ./rules/visit { Visit }
import ./testing/colors { coat_red, cream, pin_red, soil_brown }
import ./testing/driver {
  hold, open_small_town, open_town, press_keys, rest_up_the_spoke, take_me_to,
}
import ./testing/pixels { has_color }
import ./testing/readings { journey, tally }

with test_tabs

// The drum has to have at least this radius, in pixels, with its hull.
table Phone | width: Int | height: Int | least_radius: F64 {
  sideways  | 667        | 375         | 144.4
  upright   | 390        | 800         | 188.4
}

fn Phone.lens(self, place: Place = Place { spot: 0 }) -> Lens {
  Lens(Camera { ..Camera.on(place), zoom: 1.0 }, F64(@width), F64(@height))
}

fn distance_to(box: BoundingBox, pixel: Vector) -> F64 {
  (x, y) = (pixel.x.clamp(box.x, box.x + box.width), pixel.y.clamp(box.y, box.y + box.height))
  (Vector { x, y } - pixel).length()
}

fn expect_clear_drum(tab: BrowserTab, phone: Phone) {
  lens = phone.lens()
  (center, scale) = (lens.project(Vector {}, lens.cut_depth()), lens.scale_at(lens.cut_depth()))
  radius = (drum.radius + hull_thickness) * scale
  expect radius >= phone.least_radius and lens.shows(center, -radius)

  // That's where it's really painted.
  for spot in [0, 90_000, 180_000, 270_000] {
    expect has_color(tab, center + drum.point_above(spot, -1.0).turned(0.3) * scale, soil_brown)
  }

  for box in tab.bounding_boxes(css(".panel, .toast")) { expect distance_to(box, center) >= radius }
}

// News may lie over the title for a while, but over nothing else.
fn expect_readable_panels(tab: BrowserTab, phone: Phone) {
  panels = tab.bounding_boxes(css(".panel"))
  for i, box in panels {
    expect 0.0 <= box.x and box.x + box.width <= F64(phone.width)
    expect 0.0 <= box.y and box.y + box.height <= F64(phone.height)
    expect not panels[..i].any(other => other.overlaps(box))
  }

  expect not tab.overflows_horizontally(css(".panel, .panel button"))
  if tab.count(css(".toast")) == 0 { return }
  others = tab.bounding_boxes(css(".panel:not(.whereabouts)"))
  for toast in tab.bounding_boxes(css(".toast")) {
    expect not others.any(box => box.overlaps(toast))
  }
}

test "as she passes the fountain, the journey, the report, the plaque and the whole drum all show" {
  set_time_limit(2m)
  phone = each(Phone.all)
  tab = open_small_town(has_touch: each(false, true))
  tab.resize(phone.width, phone.height)
  tab.press("h")
  wait(2s)
  tab.press("t")
  wait(2s)
  tab.press("p")
  wait(2s)
  expect journey(tab) == ["To 20 Fountain Street · 148 m"]
  expect tab.has_text(css(".report p"), "landed 20.0 m with the spin from where you let go.")
  expect tab.texts(css(".plaque h2")) == ["The Leaning Fountain"] and tab.count(css(".toast")) == 1
  expect_clear_drum(tab, phone)
  expect_readable_panels(tab, phone)

  // This is the top of the ring round the pinned house.
  (house, lens) = (houses.nearest(0, 195_000), phone.lens(place: Place { spot: 47_000 }))
  middle = lens.project(drum.point_above(house.door, house.height() / 2.0), 6.5)
  size = (house.height() / 2.0 + 1.5) * lens.scale_at(6.5)
  expect has_color(tab, middle - Vector { y: size }, pin_red)
}

fn expect_room_on_both_phones(tab: BrowserTab) {
  tab.press("p")
  wait(3s)
  for phone in Phone.all {
    tab.resize(phone.width, phone.height)
    wait(250ms)
    expect_clear_drum(tab, phone)
    expect_readable_panels(tab, phone)
  }
}

// She pins a house and then leaves for somewhere with a long name, which fills every panel.
test "at every sight, with every panel showing, none covers the drum or another" {
  set_time_limit(5m)
  sight = each(Oddity.all.filter(oddity => oddity.site() is not none))
  tab = open_small_town(has_touch: true)
  take_me_to(tab, sight)
  expect becomes_true(40s, () => tab.count(css(".journey")) == 0)
  tab.press("d")
  wait(1s)
  tab.press("h")
  take_me_to(tab, if sight == :ball_game { :swings } else { :ball_game })
  expect tab.texts(css(".plaque h2")) == [sight.title] and tab.count(css(".notices .panel")) == 4
  expect_room_on_both_phones(tab)
}

test "after a lap and at the hub, no panel covers the drum or another" {
  set_time_limit(3m)
  (keys, time, panels) = each(("u l", 46s, ".lap-done, .doorstep"), ("h r", 15s, ".offer, .sought"))
  tab = open_small_town(has_touch: true)
  press_keys(tab, keys)
  wait(time)
  tab.press("d")
  wait(1s)
  expect tab.count(css("{panels}, .report p")) == 3
  expect_room_on_both_phones(tab)
}

test "from outside, with the report of a long fall, no panel covers the drum or another" {
  set_time_limit(3m)
  tab = open_small_town(has_touch: true)
  tab.press("r")
  wait(13_500ms)
  tab.press("escape")
  tab.press("d")
  wait(17s)
  tab.press("h")
  take_me_to(tab, :ball_game)
  tab.press("v")
  expect tab.has_text(css(".report p"), "16.9 s") and tab.count(css(".notices .panel")) == 4
  expect_room_on_both_phones(tab)
}

// A visit is played beside the page's, to know where its camera has turned.
test "all through a jump from 44 m, she and the mark show, and no panel covers the drum" {
  set_time_limit(3m)
  phone = each(Phone.all)
  tab = open_small_town(has_touch: true)
  tab.press("u")
  rest_up_the_spoke(tab, 44)
  wait(2s)
  var visit = Visit { view: View { zoom: 1.0 } }
  visit.head_for(Destination { street: 0, spot: 75_000, height: 44_000 })
  for _ in 0..60 { visit.advance(0.25) }
  tab.resize(phone.width, phone.height)
  tab.tap("Jump")
  visit.jump()
  for _ in 0..3 {
    wait(3s)
    for _ in 0..12 { visit.advance(0.25) }
    expect_clear_drum(tab, phone)
    expect_readable_panels(tab, phone)
    lens = Lens(visit.view.camera, F64(phone.width), F64(phone.height))
    mark = lens.project(drum.point_above(251_457, 0.0), 0.0)
    expect has_color(tab, mark, coat_red) and has_color(tab, mark + Vector { x: 4.0 }, cream)
    hand = lens.project(visit.visitor.hands(visit.seconds), 0.0)
    expect has_color(tab, hand - Vector { x: 11.0 }, coat_red)
  }
}

test "with every panel showing, a jump's news and refusals lie over only the title" {
  set_time_limit(3m)
  (height, keys, time, news) = each(
    (52, "j j j", 0s, "You’d drift for 33 s. Jump from lower down, or from the hub."),
    (44, "j d", 11s, "That’s every oddity in town. You’re practically a local."),
  )
  tab = open_small_town(has_touch: true)
  entries = Oddity.all[..12].map(oddity => "\"{oddity.name}\"").join(",")
  tab.store(:local, "guidebook", "\{\"entries\":[{entries}]}")
  tab.press("h")
  tab.press("v")
  rest_up_the_spoke(tab, height)
  tab.press("d")
  press_keys(tab, keys)
  take_me_to(tab, :ball_game, is_seen: true)
  wait(time)
  expect tab.count(css(".toast")) == 3 and tab.count(css(".notices .panel")) == 4
  expect_room_on_both_phones(tab)
  expect tab.has_text(css(".toast:first-child"), news)
}

test "the buttons' labels have clear space between them" {
  phone = each(Phone.all)
  tab = open_small_town(has_touch: each(false, true))
  tab.resize(phone.width, phone.height)
  labels = tab.bounding_boxes(css(".deeds button > span"))
  expect labels.size == 8 and not tab.overflows_horizontally(css(".deeds button > span"))
  for i in 1..8 {
    expect labels[i].x - (labels[i - 1].x + labels[i - 1].width) >= 8.0
  }
}

test "on her way to the longest name, its words, Skip and Stop can be read, and are kept apart" {
  set_time_limit(2m)
  tab = open_small_town(has_touch: each(false, true))
  tab.press("u")
  take_me_to(tab, :ball_game)
  expect_room_on_both_phones(tab)
  for phone in Phone.all {
    tab.resize(phone.width, phone.height)
    expect tab.texts(css(".journey > *")) == ["To The Unfair Game of Catch · 120 m", "Skip", "Stop"]
    [words, skip, stop] = tab.bounding_boxes(css(".journey > *")) else panic("there are three")
    expect words.x + words.width <= skip.x and stop.x - (skip.x + skip.width) >= 8.0
    expect [skip, stop].all(button => button.width >= 44.0 and button.height >= 44.0)
    expect not tab.overflows_horizontally(css(".journey, .journey *"))
  }
}

test "with every panel showing, no sight's name is too long to go beside Skip and Stop" {
  set_time_limit(5m)
  tab = open_small_town(has_touch: true)
  tab.press("h")
  tab.press("t")
  wait(3s)
  for sight in Oddity.all.filter(oddity => oddity.site() is not none) {
    // She has already passed the fountain, on her way to the house.
    take_me_to(tab, sight, is_seen: sight == :fountain)
    tab.press("p")
    expect tab.count(css(".notices .panel")) == 4 and tab.is_visible("Skip")
    for phone in Phone.all {
      tab.resize(phone.width, phone.height)
      wait(500ms)
      expect_clear_drum(tab, phone)
      expect_readable_panels(tab, phone)
    }
  }
}

test "when she skips from sight to sight, their news lies over only the title" {
  set_time_limit(5m)
  phone = each(Phone.all)
  tab = open_small_town(has_touch: true)
  tab.press("h")
  tab.resize(phone.width, phone.height)
  for sight in [Oddity.fountain, :swings, :ball_game, :spiral, :windfalls, :moon] {
    take_me_to(tab, sight)
    tab.press("s")
    tab.press("r")
    expect tab.has_text(css(".toast:first-child"), sight.title) and tab.is_visible("Skip")
    wait(500ms)
    expect_readable_panels(tab, phone)
  }
}

test "news lies over only the title when the longest name is the one that fills the guidebook" {
  set_time_limit(2m)
  tab = open_small_town(has_touch: true)
  others = Oddity.all.filter(oddity => oddity != :ball_game)
  entries = others.map(oddity => "\"{oddity.name}\"").join(",")
  tab.store(:local, "guidebook", "\{\"entries\":[{entries}]}")
  tab.press("h")
  take_me_to(tab, :ball_game)
  press_keys(tab, "s r")
  expect_room_on_both_phones(tab)
  expect tab.count(css(".toast")) == 2 and tab.is_visible("Skip")
}

test "Skip and Stop stay put all the way there" {
  set_time_limit(2m)
  phone = each(Phone.all)
  tab = open_small_town(has_touch: true)
  tab.resize(phone.width, phone.height)
  take_me_to(tab, :ball_game)
  buttons = tab.bounding_boxes(css(".journey button"))
  for _ in 0..14 {
    wait(1s)
    expect tab.bounding_boxes(css(".journey button")) == buttons
  }
}

test "the toolbar fits on each side of the widths where its layout changes" {
  set_time_limit(2m)
  tab = open_small_town(has_touch: each(false, true))
  for width in [759, 760, 1199, 1200, 1329, 1330] {
    tab.resize(width, 400)
    box = tab.bounding_box(css(".toolbar"))
    expect box.x + box.width <= F64(width) - 6.0 and box.y >= 400.0 - 76.0
    expect not tab.overflows_horizontally(css(".toolbar, .deeds button"))
  }
}

test "a full guidebook's tally fits its panel" {
  phone = each(Phone.all)
  tab = open_small_town(has_touch: true)
  entries = Oddity.all.map(oddity => "\"{oddity.name}\"").join(",")
  tab.store(:local, "guidebook", "\{\"entries\":[{entries}]}")
  tab.resize(phone.width, phone.height)
  expect tally(tab) == ["14/14"]
  expect_readable_panels(tab, phone)
}

test "the controls fit the window, and don't cover each other" {
  (width, height) = each((360, 700), (667, 375), (844, 390), (768, 1024), (1121, 700))
  tab = open_town()
  tab.resize(width, height)
  panels = tab.bounding_boxes(css(".panel"))
  expect panels.size == 4
  for i, box in panels {
    expect box.x >= 0.0 and box.x + box.width <= F64(width) and box.y + box.height <= F64(height)
    expect not panels[..i].any(other => other.overlaps(box))
  }

  expect not tab.overflows_horizontally(css(".toolbar"))
}

test "the news of an oddity covers no button, with every panel showing" {
  set_time_limit(2m)
  (width, height) = each((360, 640), (667, 375), (844, 390), (768, 1024), (1121, 700))
  tab = open_town()
  tab.press("h")
  hold(tab, "left", 3s)
  tab.press("d")
  tab.press("l")
  tab.resize(width, height)
  wait(1s)
  expect tab.count(css(".notices .panel")) == 4
  toast = tab.bounding_box(css(".toast"))
  expect toast.x >= 0.0 and toast.x + toast.width <= F64(width)
  expect not tab.bounding_boxes(css(".panel button")).any(button => button.overlaps(toast))
}
