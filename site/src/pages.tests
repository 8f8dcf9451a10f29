// What the page tests share.
import json
import test_tabs { BrowserTab, open_tab }
import ./rules/fixtures { small_region }
import ./rules/region { Region }

pub fn open_with(region: Region) -> BrowserTab {
  tab = open_tab("/")
  tab.store(:local, "region", json.encode(region))
  tab.reload()
  tab
}

pub fn open_small() -> BrowserTab { open_with(small_region()) }
