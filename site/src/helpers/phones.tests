// The smallest phone that the page is meant to fit.
import test_tabs { BrowserTab, open_blank_tab }

pub const phone_size = (360, 740)
pub const phone_height = F64(phone_size.1)

// A finger works either way, but only with `has_touch_screen` can the page's styles tell.
pub fn open_on_phone(address: Str, has_touch_screen: Bool = false) -> BrowserTab {
  tab = open_blank_tab()
  if has_touch_screen { tab.add_touch_screen() }
  tab.resize(phone_size.0, phone_size.1)
  tab.visit(address)
  tab
}

// Whether all of the target is between the phone's left and right edges.
pub fn fits_across_phone(tab: BrowserTab, target: Str) -> Bool {
  box = tab.bounding_box(target)
  box.x >= 0.0 and box.x + box.width <= F64(phone_size.0)
}
