import test_tabs { css }
import server/scenarios
import ./account { signed_in }
import ./main { play }
import ./people { invited }

with scenarios, test_tabs

test "a manager can load the sample, but only into an empty store" {
  play(() => {
    expect invited("sam").0.send(Server.sample.load()) fails e and e.kind is :forbidden
    admin = signed_in("admin")
    tab = admin.open_tab("/")
    tab.click("Load a sample")
    tab.click("Recipes")
    expect tab.count(css("article")) == 7
    expect admin.send(Server.sample.load()) fails e and e.message.contains("no powders yet")
  })
}
