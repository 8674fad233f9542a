import test_tabs { css, open_tab, wait }
import ./helpers/game_steps { title }
import ./helpers/workshop_steps { my_towns, play_a_copy }

with test_tabs

const echo: Text = "Little Echo, 2 cars, par 4, 0 of 3 stars"
const soggy: Text = "Soggy Bottom, 2 cars, par 5, 0 of 3 stars"

test "playing a town again moves it to the front, and opening its postcard doesn't" {
  set_time_limit(2m)
  tab = open_tab("/")
  for slug in ["town-1", "town-2", "town-1"] { play_a_copy(tab, slug) }
  tab.reload()
  tab.click("Towns")
  expect tab.texts(css(".postcard[aria-current] strong")) == ["Little Echo"]
  tab.click(soggy)
  expect title(tab) == ["Soggy Bottom", "A home-made town"] and my_towns(tab) == [echo, soggy]
}

test "two tabs add to one list, and remove from it" {
  set_time_limit(2m)
  (one, other) = (open_tab("/"), open_tab("/"))
  play_a_copy(one, "town-1")
  one.click("Towns")
  play_a_copy(other, "town-2")
  one.click("Remove Little Echo")
  one.click("Remove")
  one.click("Close")
  wait(100ms)
  expect my_towns(one) == [soggy] and my_towns(other) == [soggy]
}

test "a town can be played even if My towns can't be saved, and the player is told" {
  set_time_limit(2m)
  tab = open_tab("/")
  play_a_copy(tab, "town-1")
  expect not tab.is_visible(warning)
  tab.set_storage_full(true)
  play_a_copy(tab, "town-2")
  expect tab.is_visible(warning) and title(tab) == ["Soggy Bottom", "A home-made town"]
  tab.click("Dismiss")
  tab.click("Towns")
  tab.click("Remove Little Echo")
  tab.click("Remove")
  expect tab.texts(css(".my-towns .alert")) == [warning]
}

test "a saved entry can't make a town playable, and one that makes no sense is left out" {
  tab = open_tab("/#town-2")
  unready = spelling.write(Draft { name: "Nowhere", layout: Layout.empty() })
  forged: List<Entry> = [Entry { word: "nonsense", par: 1 }, Entry { word: unready, par: 4 }]
  tab.store(:local, "my-towns", json.encode(forged))
  tab.click("Towns")
  tab.click(css(".my-towns .postcard"))
  expect tab.is_visible("That link doesn't lead to a town.") and title(tab)[0] == "Soggy Bottom"
}
