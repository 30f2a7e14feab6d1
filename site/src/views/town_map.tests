import test_tabs { css, open_tab, wait }
import ../playing { choose, stay, time_shown }
import ../rules/helpers { random_day }

test "everyone stands at their own place, and nobody on top of anyone else" (seed: u8) {
  for scene in random_day(seed).scenes {
    spots = Person.all.map(person => standing_spot(scene, person))
    expect Set.of(spots).size == 8
    for index, (x, y) in spots {
      site = site_of(scene.places[index])
      expect (x - site.x).abs() < 135 and (y - site.ground).abs() <= 10
    }
  }
}

test "clicking a person shakes their hand, but only if they're here" with test_tabs {
  tab = open_tab("/")
  tab.click(css(".resident.gus"))
  expect tab.texts(css(".lucky .name")) == ["Odile"]
  tab.click(css(".resident.prudence"))
  expect tab.texts(css(".lucky .name")) == ["Prudence"]
  tab.click(css(".resident.barnaby"))
  expect tab.texts(css(".lucky .name")) == ["Prudence"]
}

test "clicking a sign walks there, unless a venture keeps you" with test_tabs {
  tab = open_tab("/")
  choose(tab, "Invent a new bun")
  tab.click(css(".sign", text: "Inn"))
  expect time_shown(tab) == "8 am of day 1"
  tab.click("Undo")
  tab.click(css(".sign", text: "Inn"))
  wait(1s)
  expect tab.is_visible("Stay at the Inn")
  expect tab.attribute(css(".resident.odile"), "style") is some(style)
    and style.contains("738px 262px")
}

test "a venture's bubble loses its guarantee with the handshake" with test_tabs {
  tab = open_tab("/")
  choose(tab, "Bake an enormous soufflé")
  expect tab.texts(css(".odile .bubble text")) == ["11 am", "lucky"]
  tab.click(css(".resident.barnaby"))
  expect tab.texts(css(".odile .bubble text")) == ["11 am", "2 in 6"]
  stay(tab, 3)
  expect tab.count(css(".bubble")) == 0 and tab.texts(css(".fresh-joy")) == ["−3", "−2"]
}
