import tasks
import server/scenarios
import ./helpers { hire_staff, march, open_works, restart_server }
import ./main { play }
import ./people { invited }
import ./powders

with scenarios

test "a count is handed in only with every weight, and zero is a weight" {
  play(() => {
    works = open_works()
    works.weigh_everything(march)
    works.add_powder("Talc", 0.1)
    expect works.hand_in(march) fails e and e.message == "Talc still needs its book weight."
    works.enter(march, "Talc", :book, 5)
    expect works.hand_in(march) fails e and e.message == "Talc hasn't been weighed yet."
    works.enter(march, "Talc", :counted, 0)
    works.hand_in(march)
  })
}

test "a count whose only powder has been removed isn't handed in" {
  play(() => {
    works = hire_staff()
    works.add_powder("Talc", 0.1)
    works.start(march)
    works.remove_powder("Talc")
    expect works.hand_in(march) fails e and e.message == "There are no powders on this count."
  })
}

test "what was handed in stays as it was, even through a restart" {
  play(() => {
    works = open_works()
    works.weigh_everything(march)
    works.hand_in(march)
    (sheet, clay) = (works.sheet(march), works.powder("Clay"))

    why = "This count has already been handed in."
    expect works.enter(march, "Clay", :counted, 1) fails e and e.message == why
    expect works.hand_in(march) fails e and e.message == why
    expect works.sam.send(Server.counts.discard(Seen.of(sheet))) fails e
      and e.message.contains("can't be discarded")

    loosening = Edit.of(clay.details, powders.Details { name: "Kaolin", tolerance: 50 })
    _ = works.mia.send(Server.powders.update(clay.id, loosening))
    works.add_powder("Talc", 0.1)
    restart_server()
    expect works.sheet(march) == sheet
  })
}

test "a manager can't enter a weight, hand in a count, or take a weighed powder off it" {
  play(() => {
    works = open_works()
    works.weigh_everything(march)
    works.add_powder("Talc", 0.1)
    (mia, talc) = (works.mia, works.powder("Talc"))
    expect mia.send(Server.weighing.enter(march, 1, talc.id, :book, first_weight(5))) fails e
      and e.kind is :forbidden
    expect mia.send(Server.weighing.hand_in(Seen.of(works.sheet(march)), "")) fails e
      and e.kind is :forbidden

    works.enter(march, "Talc", :book, 5)
    expect mia.send(Server.powders.remove(Seen.of(talc))) fails e
      and e.message.contains("on the open count")
    works.enter(march, "Talc", :book, none)
    mia.send(Server.powders.remove(Seen.of(talc)))
  })
}

test "nobody hands in a weight that they haven't seen" {
  play(() => {
    works = open_works()
    works.weigh_everything(march)
    seen = Seen.of(works.sheet(march))
    works.enter(march, "Clay", :counted, 1)
    expect invited("sue").0.send(Server.weighing.hand_in(seen, "")) fails e
      and e.code == "changed_elsewhere"
  })
}

test "storekeepers who weigh at once keep their own weights, and don't overwrite each other's" {
  play(() => {
    works = open_works()
    works.start(march)
    keepers = [copy works.sam, invited("sue").0, invited("sid").0]
    ids = ["Clay", "Clay", "Cobalt"].map(name => works.powder(name).id)
    weights: [Weight] = [1, 2, 3]
    simulate(only: [], () => {
      saved = tasks.map_index(3, i => {
        keepers[i].post_call(
          Server.weighing.enter(march, 1, ids[i], :counted, first_weight(weights[i]))
        ).status() == 200
      })

      expect saved[0] != saved[1] and saved[2]
      rows = works.sheet(march).rows
      expect rows[0].counted == weights[if saved[0] { 0 } else { 1 }]
        and rows[1].counted == weights[2]
    })
  })
}

test "a paste keeps the weights that it leaves blank, and can't undo a colleague's unseen" {
  play(() => {
    works = open_works()
    works.weigh_everything(march)
    pasted = Pasted { powder_id: works.powder("Clay").id, book: 95, counted: none }
    pasting = Server.weighing.paste(Seen.of(works.sheet(march)), [pasted])
    expect works.mia.send(pasting) fails e and e.kind is :forbidden
    works.sam.send(pasting)
    expect works.sheet(march).rows[0].book == some(95)
      and works.sheet(march).rows[0].counted == some(83.9)
    works.enter(march, "Clay", :book, 96)
    expect works.sam.send(pasting) fails e and e.code == "changed_elsewhere"
  })
}

test "a paste that names a removed powder saves nothing" {
  play(() => {
    works = open_works()
    works.weigh_everything(march)
    sheet = works.sheet(march)
    weights =
      [works.powder("Clay").id, "gone"].map(powder_id => Pasted { powder_id, book: 1, counted: 1 })
    expect works.sam.send(Server.weighing.paste(Seen.of(sheet), weights)) fails e
      and e.message == "That powder has been removed."
    expect works.sheet(march) == sheet
  })
}

test "a hand-in that races a new weight and a new tolerance has just what its storekeeper saw" {
  play(() => {
    works = open_works()
    works.weigh_everything(march)
    (seen, clay, sue) = (works.sheet(march), works.powder("Clay"), invited("sue").0)
    looser = powders.Details { ..clay.details, tolerance: 50 }
    racing = [
      works.sam.new_call(Server.weighing.hand_in(Seen.of(seen), "")),
      sue.new_call(
        Server.weighing.enter(
          march,
          seen.serial,
          clay.id,
          :counted,
          Edit.of(seen.rows[0].counted, some(1)),
        )
      ),
      works.mia.new_call(Server.powders.update(clay.id, Edit.of(clay.details, looser))),
    ]
    simulate(only: [], () => {
      replies = tasks.map_index(3, i => racing[i].send())
      (statuses, sheet) = (replies.map(reply => reply.status()), works.sheet(march))
      if sheet.status is :in_review {
        expect statuses == [200, 403, 200] and sheet.rows == seen.rows
      } else {
        expect statuses == [400, 200, 200] and replies[0].text_at("code") == "changed_elsewhere"
        expect sheet.rows[0].counted == some(1)
      }
    })
  })
}

fn first_weight(weight: Weight) -> Edit<Weight?> { Edit.of(none, some(weight)) }
