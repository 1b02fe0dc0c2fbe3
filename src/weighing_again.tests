// Weighing again, or confirming, the powders that a return asked for. helpers.tests has the count.
import calls { Edit, Seen }
import tasks
import server/scenarios
import ../share/weights { Weight }
import ./account { signed_in }
import ./helpers {
  Works, uneven_works, february, history_of, march, restart_server, returned_works,
}
import ./main { play }
import ./people { invited }
import ./weighing { Pasted }
import ./counts

with scenarios

const both_asked = "mia returned it, to have Clay and Silica weighed again"

test "a powder is still to weigh again after a rename, a new tolerance and a restart" {
  play(() => {
    works = returned_works()
    works.edit_powder("Clay", details => {
      details.name = "Ball clay"
      details.tolerance = 1
    })

    restart_server()
    expect works.to_weigh_again() == ["Ball clay", "Silica"]
    expect works.mia.send(Server.counts.sheet(march)) == works.sheet(march)
    expect history_of(works.sam)[2] == both_asked
  })
}

test "a count is handed in only once each powder to weigh again has a new weight, or is confirmed" {
  play(() => {
    works = returned_works()
    expect works.hand_in(march) fails e and e.message == "Clay still has to be weighed again."
    for weight in [Weight(1990), Weight(1964)] {
      works.enter(march, "Silica", :counted, weight)
      expect works.to_weigh_again() == ["Clay"]
    }

    expect works.hand_in(march) fails e and e.message == "Clay still has to be weighed again."
    works.sam.send(works.confirming("Clay"))
    works.hand_in(march)
    expect works.sheet(march).rows[0].counted == some(2000.201)
  })
}

fn paste_counted(works: Works, weights: [(Text, Weight)]) {
  pasted = weights.map(((name, counted)) => Pasted {
    powder_id: works.powder(name).id,
    book: none,
    counted,
  })

  works.sam.send(Server.weighing.paste(Seen.of(works.sheet(march)), pasted))
}

test "a book weight, a paste of the same weights or an emptied field isn't weighing again" {
  play(() => {
    works = returned_works()
    works.enter(march, "Silica", :book, 1964)
    paste_counted(works, [
      ("Silica", 1964), ("Feldspar", 1999.5), ("Clay", 2000.201), ("Cobalt", 2000),
    ])
    expect works.to_weigh_again() == ["Clay", "Silica"]
    works.enter(march, "Clay", :counted, none)
    expect works.to_weigh_again() == ["Clay", "Silica"]
    paste_counted(works, [("Clay", 2000)])
    expect works.to_weigh_again() == ["Silica"]
  })
}

test "an emptied weight can't be confirmed, and putting it back as it was isn't a new weight" {
  play(() => {
    works = returned_works()
    works.enter(march, "Clay", :counted, none)
    expect works.sam.send(works.confirming("Clay")) fails e
      and e.message == "Clay has no counted weight to confirm. Enter it first."
    if each(false, true) {
      works.enter(march, "Clay", :counted, 2000.201)
    } else {
      paste_counted(works, [("Clay", 7), ("Clay", 2000.201)])
    }

    expect works.to_weigh_again() == ["Clay", "Silica"]
    works.sam.send(works.confirming("Clay"))
    expect works.to_weigh_again() == ["Silica"]
  })
}

test "a manager can't confirm a weight, even one that they handed in before a promotion" {
  play(() => {
    (works, admin) = (returned_works(), signed_in("admin"))
    admin.send(Server.people.set_role(works.sam_id, :manager))
    for manager in [copy works.mia, copy works.sam, copy admin] {
      expect manager.send(works.confirming("Clay")) fails e and e.kind is :forbidden
    }

    expect works.to_weigh_again() == ["Clay", "Silica"]
  })
}

test "each return starts afresh, and refuses a confirmation that was meant for an earlier one" {
  play(() => {
    (works, sue) = (returned_works(), invited("sue").0)
    late = works.confirming("Clay")
    for name in ["Clay", "Silica"] { works.sam.send(works.confirming(name)) }
    works.hand_in(march)
    expect sue.send(late) fails e and e.message == "This count has already been handed in."

    works.send_back(["Clay"])
    expect sue.send(late) fails e and e.code == "changed_elsewhere"
    expect works.to_weigh_again() == ["Clay"]
    expect history_of(sue)[2..]
      == [both_asked, "sam handed it in", "mia returned it, to have Clay weighed again"]
  })
}

test "a confirmation is refused by another count that has since taken its month" {
  play(() => {
    works = returned_works()
    late = works.confirming("Clay")
    for name in ["Clay", "Silica"] { works.sam.send(works.confirming(name)) }
    works.hand_in(march)
    works.move(march, february)
    works.close(february)
    works.hand_in_short([36, 0.5, -0.201, 0])
    works.send_back(["Clay"])
    expect works.sam.send(late) fails e and e.code == "changed_elsewhere"
    expect works.to_weigh_again() == ["Clay"]
  })
}

test "a weight that a colleague has since replaced can't be confirmed" {
  play(() => {
    works = returned_works()
    late = works.confirming("Clay")
    works.enter(march, "Clay", :counted, 2000)
    expect invited("sue").0.send(late) fails e and e.code == "changed_elsewhere"
  })
}

test "storekeepers who confirm and weigh at once don't stop each other, or undo each other's work" {
  play(() => {
    works = uneven_works()
    works.send_back(["Clay", "Cobalt", "Feldspar", "Silica"])
    (sue, sid) = (invited("sue").0, invited("sid").0)
    new_weight = Edit.of(some(Weight(1964)), some(Weight(1990)))
    racing = [
      works.sam.new_call(works.confirming("Clay")),
      sue.new_call(works.confirming("Clay")),
      sid.new_call(works.confirming("Cobalt")),
      sue.new_call(
        Server.weighing.enter(march, 1, works.powder("Silica").id, :counted, new_weight)
      ),
    ]
    simulate(only: [], () => {
      expect tasks.map_index(4, i => racing[i].send().status()) == [200, 200, 200, 200]
      expect works.to_weigh_again() == ["Feldspar"]
    })
  })
}
