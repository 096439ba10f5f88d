import test_tabs { css, open_tab }
import ../helpers { approve, submit_bushing }

with test_tabs

test "an empty list of cards points to the form" {
  tab = open_tab("/cards")
  tab.click("Plan the first job")
  expect tab.is_visible("Submit to the steward")
}

test "the cards are listed newest first, and only those that wait are counted" {
  tab = open_tab("/")
  submit_bushing(tab, member: "Ada")
  approve(tab)
  submit_bushing(tab, member: "Grace")
  submit_bushing(tab, member: "Lin")
  tab.click(css(`nav a[href="/cards"]`))
  expect tab.texts(css("tbody .badge")) == ["Waiting", "Waiting", "Approved"]
  expect tab.texts(css("tbody td:nth-child(3)")) == ["Lin", "Grace", "Ada"]
  expect tab.texts(css("nav .badge")) == ["2 waiting"]
  tab.click(css("tbody tr:nth-child(2) a"))
  expect tab.texts(css(".facts dd"))[0] == "Grace"
}
