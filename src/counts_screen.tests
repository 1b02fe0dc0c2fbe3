import test_tabs { css, open_blank_tab }
import time
import server/scenarios { wait }
import ./account { sign_in_by_form, signed_in }
import ./helpers { Works, february, march, open_works }
import ./main { play }
import ./page_helpers { march_address, rows_of }
import ./people { invited }
import ./saved_count { Month }

with scenarios, test_tabs

test "a new store says what it's waiting for" {
  play(() => {
    tab = invited("sam").0.open_tab("/")
    expect tab.is_visible("There's nothing to count until a manager adds the powders.")
    tab.visit(march_address)
    expect tab.is_visible("There's no count for that month.")
  })
}

test "a storekeeper starts last month's count, which a manager can't" {
  play(() => {
    works = open_works()
    expect not works.mia.open_tab("/").is_visible("Start the count")
    tab = works.sam.open_tab("/")
    tab.type("Month", "February 2027")
    tab.click("Start the count")
    expect tab.address() == "/counts/2027-02" and tab.texts(css("h1")) == ["February 2027"]
    works.enter(february, "Clay", :book, 9)
    works.enter(february, "Clay", :counted, 9)
    works.enter(february, "Silica", :book, 9)
    tab.click("Counts")
    expect tab.is_visible("1 of 4 powders have both weights.")
  })
}

test "a count shows each difference, and a surplus doesn't cancel a shortage" {
  play(() => {
    works = open_works()
    works.weigh_everything(march)
    works.enter(march, "Clay", :counted, 90.201)
    works.enter(march, "Cobalt", :counted, 1.99)
    works.hand_in(march)

    tab = works.sam.open_tab("/")
    expect rows_of(tab, "Counts") == ["March 2027 | In review | 53.910"]
    tab.click("See the count")
    expect rows_of(tab, "Weights") == [
      "Clay | 90.000 | 90.201 | +0.201 | 0.200 | Over",
      "Cobalt | 2.000 | 1.990 | −0.010 | 0.010 | Within tolerance",
      "Feldspar | 400.000 | 371.300 | −28.700 | 0.500 | Short",
      "Silica | 1,200.000 | 1,174.800 | −25.200 | 0.500 | Short",
    ]
    expect tab.texts(css(".history p")) == ["sam started the count", "sam handed it in"]
  })
}

test "a count that's started on the last afternoon of a month is for that month" {
  play(() => {
    _ = open_works()
    wait(30 * 24h + 7h)  // until 16:00 on 31 March
    tab = signed_in("sam").open_tab("/")
    tab.click("Start the count")
    expect tab.texts(css("h1")) == ["March 2027"]
  })
}

test "in any time zone, a month is offered from the midnight at which it begins there" {
  set_time_limit(120s)
  play(() => {
    _ = open_works()
    (zone, offset) = each(
      ("Pacific/Kiritimati", "+14:00"),
      ("Asia/Kolkata", "+05:30"),
      ("Europe/London", "+01:00"),
      ("Pacific/Pago_Pago", "-11:00"),
    )
    midnight = time.parse("2027-04-01T00:00:00{offset}") else panic("that's a time")
    wait(midnight - 1m - Clock.now())
    tab = open_blank_tab()
    tab.set_time_zone(zone)
    tab.visit("/")
    sign_in_by_form(tab, "sam", "a-password")
    expect tab.texts(css("option"))[0] == "March 2027" and tab.value("Month") == "2027-03"

    wait(3m)
    tab.type("Month", "April 2027")
    tab.click("Start the count")
    expect tab.texts(css("h1")) == ["April 2027"]
  })
}

test "a store whose powders have all been removed says that it's waiting for some" {
  play(() => {
    works = open_works()
    count_and_close(works, february)
    works.remove_recipes_and_powders()
    expect works.sam.open_tab("/").texts(css(".banner"))
      == ["There's nothing to count until a manager adds the powders."]
  })
}

test "between counts, the first screen gives the real reason that none can be started" {
  set_time_limit(120s)
  play(() => {
    works = open_works()
    (counted, has_powders) = (each(february, march), each(true, false))
    count_and_close(works, counted)
    if not has_powders { works.remove_recipes_and_powders() }

    (sam, mia) = (works.sam.open_tab("/"), works.mia.open_tab("/"))
    expect sam.is_visible("Start the count") == (has_powders and counted != march)
    expect mia.is_visible("Set up your store") == not has_powders
    for tab in [sam, mia] {
      expect tab.has_text(css(".banner"), "is closed") == (has_powders and counted == march)
    }
  })
}

fn count_and_close(works: Works, month: Month) {
  works.weigh_everything(month)
  works.hand_in(month)
  works.close(month)
}
