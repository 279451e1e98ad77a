test "only dark and high contrast interact" {
  sheet = themesheet.compile(product_theme())
  expect sheet.css().count("}") == 6 and sheet.css().count("compact") == 1
  expect sheet.value("card-border", ["dark", "compact", "high-contrast"]) == "white"
}
