import test_tabs { css, open_tab, role, wait }
import ./pages { loads, open_small, open_with, rows, save_plan }
import ./rules/fixtures { anna, bernd, border }
import ./rules/region { Engineer, Region, Site }

with test_tabs

test "a first visit shows the sample region" {
  tab = open_tab("/")
  expect (tab.count(css("#map .home")), tab.count(css("#map .site"))) == (6, 59)
}

test "the help explains the driving, and lists the keys" {
  tab = open_tab("/")
  tab.click("How it works")
  expect tab.has_text(css("dialog"), "up to 6 hours on site")
    and tab.has_text(css("dialog"), "Redo")
  tab.click("Close")
  expect tab.count(css("dialog")) == 0
}

test "the help explains placing and Relieve" {
  tab = open_tab("/")
  tab.click("How it works")
  expect tab.has_text(css("dialog"), "until you release it")
    and tab.has_text(css("dialog"), "for each hour that it relieves")
}

test "the help explains Hand over" {
  tab = open_tab("/")
  tab.click("How it works")
  expect tab.has_text(css("dialog"), "Hand over then places all the sites")
}

test "damaged saved data is reported, and isn't quietly replaced by the sample" {
  tab = open_tab("/")
  expect not tab.is_visible(css(".unreadable"))
  tab.store(each(:local, :unsent), each("region", "plans"), "[broken")
  tab.reload()
  expect tab.is_visible(css(".unreadable"))
}

test "random clicking and typing never breaks the page" {
  set_time_limit(240s)
  open_small().run_random_steps(80)
}

test "every screen fits a phone, where the map stays in view above the sliders" {
  set_time_limit(120s)
  tab = open_tab("/")
  tab.resize(390, 800)
  tab.click("About Dieter Hofmann")
  tab.click("Weight of familiarity")
  expect tab.bounding_box(css("#map")).y >= 0.0
  save_plan(tab)
  for screen in Screen.all {
    tab.click(role(:tab, screen.title))
    expect not tab.overflows_horizontally(css("html"))
  }
}

test "a flawed backup that the first version took in costs neither the region nor the plans" {
  flawed = `{"engineers":[{"id":1,"name":"Anna","home":{"east":40,"north":80},"training":["Lathe"],`
    + `"capacity":1000,"color":0,"pull":7}],"sites":[`
    + `{"id":11,"name":"Near","spot":{"east":40,"north":110},"machines":["lathe"],"visit_hours":600,`
    + `"relationship":{"engineer_id":9,"years":3,"is_pinned":true}},`
    + `{"id":12,"name":"Near","spot":{"east":85,"north":80},"machines":[],"visit_hours":300}],`
    + `"weights":{"distance":0.5,"familiarity":2.0}}`
  tab = open_tab("/")
  tab.store(:local, "region", flawed)
  tab.store(
    :local,
    "plans",
    `[{"id":1,"name":"Spring","saved_at":"2027-01-04T09:00:00Z","region":` + flawed + "}]",
  )
  tab.reload()
  expect not tab.is_visible(css(".unreadable"))
  expect tab.texts(css(".reading")) == ["+7", "0.5 a minute", "2.0 a year"]
  for screen in [Screen.map, :plans] {
    tab.click(role(:tab, screen.title))
    expect rows(tab, ".handovers") == ["Near | Nobody | Anna | 0 | 600 h | +100 h"]
    expect tab.texts(css(".uncovered strong")) == ["Near (2)"]
  }
}

test "whatever there's no room for, the page says that it wasn't saved" {
  set_time_limit(120s)
  clicks: List<Text> = each(
    ["Balance"],
    ["Relieve"],
    ["Carry out this plan", "Carry it out"],
    ["About Anna Adler", "Edit", "Remove", "Remove engineer"],
    ["Save plan", "Save"],
  )
  tab = open_small()
  tab.type("Pull of Bernd Busch", "31")
  save_plan(tab)
  expect not tab.screen().contains("couldn't be saved")
  tab.set_storage_full(true)
  for target in clicks { tab.click(target) }
  expect tab.screen().contains("couldn't be saved")
}

// A test can't kill its browser, so this looks in the one area that outlasts that.
test "the region and the plans are saved where a crash can't take them" {
  tab = open_small()
  tab.type("Pull of Bernd Busch", "13")
  save_plan(tab)
  expect tab.stored_keys(:unsent) == ["plans", "region"]
  expect tab.stored_keys(:local).is_empty()
}

test "no table cuts a name or a machine type short, on any screen" {
  set_time_limit(120s)
  machines: List<Text> = ["Fünfachs-Bearbeitungszentrum", "Drahterodiermaschine", "Abkantpresse"]
  team = [anna, bernd].map(it => {
    Engineer { ..it, name: "Dr. {it.name}-Lüdenscheidt zu Hohenlohe", training: machines }
  })

  name = "Schwäbische Präzisionswerkzeugmaschinenfabrik GmbH, Werk Ulm"
  site = Site { ..border, name, machines }
  placed = Site { ..site, id: 99, name: "{name} 2", placed_with: bernd.id }
  tab = open_with(Region(team, [site, placed]).with_pull(bernd.id, 13))
  tab.resize(each(1280, 800, 390), 800)
  save_plan(tab)
  cells = css("tbody :is(td, th)")
  for screen in Screen.all {
    tab.click(role(:tab, screen.title))
    expect tab.count(cells) > 0 and not tab.overflows_horizontally(cells)
  }
}

test "README.md's example runs as shown" {
  set_time_limit(120s)
  tab = open_tab("/")
  expect loads(tab) == "76% 126% 63% 111% 77% 72%"
  tab.click("About Anke Brandt")
  expect tab.texts(css(".joining li"))[0] == "Lang Fördertechnik at +4"
  tab.click(css(".joining button", text: "at +4"))
  wait(2s)
  expect tab.is_visible("Lang Fördertechnik: Anke Brandt") and loads(tab).starts_with("91% 109% ")
  tab.click("Balance")
  wait(2s)
  expect loads(tab) == "91% 93% 81% 94% 77% 98%"
  for figure in ["0 of 6", "+21 h on today", "4 of 59", "20 years at stake"] {
    expect tab.is_visible(figure)
  }

  save_plan(tab, name: "Spring")
  tab.click("Plans")
  expect tab.texts(css(".report h2")) == ["Spring"] and tab.texts(css(".figure"))[2] == "1,339 h"
  expect rows(tab, ".handovers") == [
    "Lang Fördertechnik | Jonas Weber | Anke Brandt | 12 | 192 h | −22 h",
    "Zeller Uhrwerke | Jonas Weber | Miriam Vogt | 4 | 132 h | +8 h",
    "Nagel Walzen | Emre Yılmaz | Dieter Hofmann | 3 | 192 h | +32 h",
    "Heller Beschläge | Jonas Weber | Miriam Vogt | 1 | 72 h | +3 h",
  ]
  expect tab.texts(css(".uncovered strong")) == ["Zorn Leichtbau"]
}
