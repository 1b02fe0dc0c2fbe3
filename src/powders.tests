import test_tabs
import server/scenarios
import ./account { signed_in }
import ./main { play }
import ./page_helpers { rows_of }
import ./people { invited }

with scenarios

test "two powders can't share a name, however it's spelled" {
  play(() => {
    admin = signed_in("admin")
    _ = admin.send(Server.powders.add(Details { name: "Silica", tolerance: 0.5 }))
    expect admin.send(Server.powders.add(Details { name: " SILICA ", tolerance: 1 })) fails e
      and e.message == "There's already a powder called Silica."
    expect admin.send(Server.powders.list()).size == 1
  })
}

test "a storekeeper sees the powders, but can't change them" with test_tabs {
  play(() => {
    ((sam, _), silica) = (invited("sam"), Details { name: "Silica", tolerance: 0.5 })
    id = signed_in("admin").send(Server.powders.add(silica))
    tab = sam.open_tab("/")
    tab.click("Powders")
    expect rows_of(tab, "Powders") == ["Silica | 0.500"]
    expect not tab.is_visible("Add a powder") and not tab.is_visible("Edit Silica")

    why = "Only a manager can change the powders."
    looser = Details { ..silica, tolerance: 50 }
    expect sam.send(Server.powders.add(looser)) fails e and e.message == why
    expect sam.send(Server.powders.update(id, Edit.of(silica, looser))) fails e and e.message == why
    expect sam.send(Server.powders.remove(Seen.of(Powder { id, details: silica }))) fails e
      and e.message == why
  })
}

test "a manager adds a powder, corrects it and removes it" with test_tabs {
  play(() => {
    tab = signed_in("admin").open_tab("/")
    tab.click("Powders")
    for (name, tolerance) in [("Whiting", "0.2"), ("cobalt", "0.005")] {
      tab.click("Add a powder")
      tab.type("Name", name)
      tab.type("Weighing tolerance (kg)", tolerance)
      tab.click("Add")
    }

    tab.click("Edit Whiting")
    tab.type("Weighing tolerance (kg)", "-1")
    tab.click("Save")
    expect tab.is_visible("Enter a weight from 0 to 1,000,000 kg.")
    tab.type("Weighing tolerance (kg)", "0.25")
    tab.click("Save")
    expect rows_of(tab, "Powders") == ["cobalt | 0.005", "Whiting | 0.250"]

    tab.click("Edit cobalt")
    tab.click("Remove")
    tab.click("Remove it")
    expect rows_of(tab, "Powders") == ["Whiting | 0.250"]
  })
}
