import test_tabs { css, open_tab }
import server/scenarios { anonymous }
import ./account { join_by_form, joined, signed_in }
import ./cast { line_of, list_manse, manse }
import ./main { play }
import ./people { invited }

with scenarios

test "only a trustee can list a property, and only those who are signed in see it" {
  play(() => {
    listing = Server.properties.add(manse(line_of([])))
    expect joined("olga").send(listing) fails e and e.kind is :forbidden
    _ = invited("tom", :trustee).0.send(listing)
    expect signed_in("olga").send(Server.properties.list()).size == 1
    expect anonymous().send(Server.properties.list()) fails e and e.kind is :signed_out
  })
}

test "nobody is named twice, and a trustee can't name themselves" {
  play(() => {
    admin = signed_in("admin")
    expect list_manse(admin, ["ann", "bo", "Ann"]) fails e
      and e.message.starts_with("ann@example.com is named twice.")
    expect list_manse(admin, ["admin"]) fails e and e.message.contains("can't name yourself")
  })
}

test "a holder who joins after being named is known by their address" with test_tabs {
  play(() => {
    _ = list_manse(signed_in("admin"), ["Ann", "bo"])
    tab = open_tab("/")
    join_by_form(tab, "ann")
    expect tab.texts(css(".property-card h3")) == ["The Old Manse"]
    expect tab.is_visible("Asking $400,000") and tab.is_visible("You hold first refusal")
    expect joined("olga").open_tab("/").is_visible("2 people have first refusal")
  })
}

test "the book says so when nothing is listed" with test_tabs {
  play(() => {
    expect joined("olga").open_tab("/").is_visible("Nothing is listed yet.")
  })
}
