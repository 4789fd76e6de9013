import test_tabs { css, open_tab, role }

with test_tabs

test "an unknown address offers a way back" {
  expect open_tab("/nowhere").is_visible("Go to the overview")
}

test "each link in the frame leads to its screen, and is then marked" {
  tab = open_tab("/supporters/15")
  for (link, heading) in [
    ("Overview", "Wren Valley Wildlife Trust"),
    ("Supporters", "Supporters"),
    ("Households", "Households"),
    ("Campaigns", "Campaigns"),
    ("Import", "Import a sign-up list"),
    ("Settings", "Settings"),
  ] {
    tab.click(role(:link, link))
    expect tab.texts(css("h1")) == [heading]
      and tab.texts(css("nav [aria-current]")).first() == link
  }
}

const screens: List<Text> = [
  "/", "/supporters", "/supporters/15", "/households", "/campaigns", "/campaigns/4",
  "/campaigns/4?show=letters", "/import", "/settings",
]

test "every screen fits a phone" {
  set_time_limit(120s)
  tab = open_tab("/")
  tab.resize(360, 740)
  for address in screens {
    tab.visit(address)
    expect tab.is_visible(css("h1")) and not tab.overflows_horizontally(css("html"))
  }
}

test "clicking and typing at random breaks nothing" {
  set_time_limit(120s)
  open_tab(each("/supporters/15", "/campaigns/4", "/import")).run_random_steps(40)
}
