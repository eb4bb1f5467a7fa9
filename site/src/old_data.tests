// What players have from before a coat could be chosen. The page of that time wrote these texts, so
// they mustn't be brought up to date.
import test_tabs { BrowserTab }
import ./player {
  copied_address, heading, open_editor, open_game, own_cards, play_draft, read, reload, setup,
  squares_with, visit,
}

with test_tabs

const old_address =
  "/#hillside=6677766556f65544554443c3333322222b21111111-b6d3f5-0-4f6e6520646179-6762a32d"

const old_key = "hare-turns-white-hillside/6677766556f65544554443c3333322222b21111111-b6d3f5-0"

fn old_hillside() -> Text {
  plots = List.filled_by(42, place => {
    height = "667776655666554455444333333322222221111111"[place] - '0'
    `{"height":` + "{height}" + `,"has_boulder":` + "{place is 10 | 22 | 33}" + `}`
  })

  `{"name":"One day","design":{"hill":{"plots":[`
    + plots.join(",")
    + `],"forecast":[0]},"start":{"hare":1,"coat":"brown","rust":24,"ash":12}}}`
}

fn open_with_old_data() -> BrowserTab {
  own = `{"own":` + old_hillside()
  game = `,"role":"hare","favored":"hare","played":["rest",{"leap":["ash",4]}],"chosen":"rust"}`
  tab = open_game()
  tab.store(:local, "hare-turns-white-game", own + game)
  tab.store(:local, old_key, own + `,"listed_at":"2027-03-01T09:00:00.100252Z","won_as":"hare"}`)
  reload(tab)
  tab
}

test "an old game, card and win come back with a brown hare, and playing it again adds no card" {
  set_time_limit(120s)
  tab = open_with_old_data()
  expect heading(tab) == "The hare outlives the last dusk" and setup(tab) == "One day | Hare"
  expect read(tab, ".morning small") == "27 refuges" and squares_with(tab, "brown hare") == "b6"
  expect own_cards(tab) == "One day | Won as hare"
  open_editor(tab)
  play_draft(tab)
  expect own_cards(tab) == "One day | Won as hare"
}

test "an old link opens its old card's hillside, and is still the link that's copied" {
  set_time_limit(120s)
  tab = open_with_old_data()
  visit(tab, old_address)
  expect read(tab, "aside h2, .cover") == "Morning of day 1 | Exposed: brown coat on white ground"
  expect own_cards(tab) == "One day | Won as hare"
  tab.click("Copy link")
  expect copied_address(tab) == old_address
}
