// The header and layout that every screen shares.
import test_tabs { css, open_tab }
import server/scenarios
import ../main { play }
import ../testing/accounts { signed_in }

test "a file that can't be shown leaves one header on the screen" with scenarios, test_tabs {
  play(() => {
    tab = signed_in("chief").open_tab("/files/9")
    expect tab.texts(css("h1")) == ["There's no such file, or it doesn't go to your desk."]
    expect tab.count(css(".brand")) == 1
  })
}

test "every kind of address has one frame, for a visitor and for the staff"
    with scenarios, test_tabs {
  is_visitor = each(true, false)
  address = each("/", "/track", "/nowhere", "/guide/nothing", "/files/9", "/catalog/places")
  play(() => {
    tab = if is_visitor { open_tab(address) } else { signed_in("chief").open_tab(address) }
    for part in [".brand", "main", "h1"] { expect tab.count(css(part)) == 1 }
  })
}
