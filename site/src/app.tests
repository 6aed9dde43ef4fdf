import test_tabs { css, open_tab }

test "the elbow's parts are drawn and named" with test_tabs {
  tab = open_tab("/")
  expect tab.count(css(".part")) == 7
  expect tab.texts(css(".part-name"))[..4] == ["Left cheek", "Right cheek", "Upper arm", "Forearm"]
}
