// Returning a count to the storekeepers, with the powders that they're to weigh again.
import calls
import tasks
import server/scenarios
import ./decisions
import ./helpers {
  uneven_works, history_of, march, open_works, restart_server, returned_works, works_in_review,
}
import ./main { play }
import ./overview

with scenarios

test "a returned count loses its batches, and is judged afresh on its new weights" {
  play(() => {
    works = works_in_review()
    works.mia.send(works.accepting("Celadon", 2))
    old_turn = works.turn()
    expect works.mia.send(Server.decisions.send_back(old_turn, " ")) fails e
      and e.message == "Tell the storekeepers what to check."
    works.mia.send(Server.decisions.send_back(old_turn, "Look for the clay."))
    expect works.close() fails e
      and e.message == "This count has been returned to the storekeepers."
    expect works.discard(march) fails e and e.message.contains("can't be discarded")

    works.enter(march, "Clay", :counted, 90)
    works.hand_in(march)
    expect works.suggested() == ["3 Clear: 30 kg", "1 Blue: 10.2 kg"]
    expect works.mia.send(Server.decisions.close(old_turn, "")) fails e
      and e.code == "changed_elsewhere"
  })
}

test "a return lists the powders to weigh again, names them in everyone's history, and keeps the weights" {
  play(() => {
    works = returned_works()
    expect works.to_weigh_again() == ["Clay", "Silica"]
    expect works.sheet(march).rows.map(row => "{row.book else 0} {row.counted else 0}")
      == ["2000.000 2000.201", "2000.000 2000.000", "2000.000 1999.500", "2000.000 1964.000"]
    for reader in [copy works.mia, copy works.sam] {
      expect history_of(reader)[2..] == ["mia returned it, to have Clay and Silica weighed again"]
      expect reader.send(Server.overview.history(march))[2].note == "Look on the top shelf"
    }
  })
}

test "a return can ask for any powder, but a reason is still needed" {
  play(() => {
    works = uneven_works()
    expect works.mia.send(works.returning(["Cobalt"], reason: " ")) fails e
      and e.message == "Tell the storekeepers what to check."
    expect works.sheet(march).status is :in_review
    works.send_back(["Cobalt"])
    expect works.to_weigh_again() == ["Cobalt"]
    expect history_of(works.sam)[2..] == ["mia returned it, to have Cobalt weighed again"]
  })
}

test "a return with nothing to weigh again names no powder, and can be handed in at once" {
  play(() => {
    works = uneven_works()
    works.send_back()
    expect works.to_weigh_again().is_empty() and history_of(works.sam)[2..] == ["mia returned it"]
    works.hand_in(march)
  })
}

test "a return can't ask for a powder that was added after the hand-in" {
  play(() => {
    works = uneven_works()
    works.add_powder("Talc", 0.1)
    expect works.send_back(["Clay", "Talc"]) fails e
      and e.message == "That powder isn't on this count."
    expect works.sheet(march).status is :in_review
  })
}

test "the history names the powders as they were handed in, in order whatever their capitals" {
  play(() => {
    works = open_works()
    works.rename_powder("Silica", "agate")
    works.start(march)
    for row in works.sheet(march).rows {
      works.enter(march, row.name, :book, 5)
      works.enter(march, row.name, :counted, 4)
    }

    works.hand_in(march)
    works.rename_powder("Clay", "Kaolin")
    restart_server()
    works.send_back(["Kaolin", "Feldspar", "agate"])
    expect history_of(works.sam)[2..] == [
      "mia renamed Clay to Kaolin",
      "mia returned it, to have agate, Clay, and Feldspar weighed again",
    ]
    expect works.to_weigh_again() == ["agate", "Feldspar", "Kaolin"]
  })
}
