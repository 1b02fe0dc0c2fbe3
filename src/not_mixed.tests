// Setting a recipe aside as "Not mixed". helpers.tests has the recipes and the busy count.
import calls { Seen }
import tasks
import server/scenarios
import ./decisions
import ./helpers {
  Works, busy, busy_works, february, history_of, march, open_works, restart_server,
}
import ./main { play }
import ./people { invited }
import ./saved_count { Month }

with scenarios

fn listed(works: Works, month: Month = march) -> List<Text> {
  works.review(month).set_aside.map(it => it.name)
}

test "the next best combination takes the place of one whose recipe is set aside" {
  play(() => {
    works = open_works()
    works.add_recipe("Satin", [("Silica", 8), ("Feldspar", 2)])
    works.add_recipe("Tub", [("Silica", 16), ("Feldspar", 4)])
    works.hand_in_short(busy)
    expect works.combined() == "2 Blue, 1 Celadon, 1 Tub: 65.4 kg"
    works.mia.send(works.setting_aside("Tub"))
    expect works.combined() == "2 Blue, 1 Celadon, 2 Clear: 65.4 kg"
    works.mia.send(works.setting_aside("Clear"))
    expect works.combined() == "2 Blue, 1 Celadon, 2 Satin: 65.4 kg"
    works.mia.send(works.putting_back("Tub"))
    expect works.combined() == "2 Blue, 1 Celadon, 1 Tub: 65.4 kg" and listed(works) == ["Clear"]
    expect history_of(works.mia)[2..]
      == ["mia set Tub aside as not mixed", "mia set Clear aside as not mixed", "mia put Tub back"]
  })
}

test "a recipe with an accepted batch can't be set aside until that's taken back" {
  play(() => {
    works = busy_works()
    works.mia.send(works.accepting("Celadon", 1))
    expect works.mia.send(works.setting_aside("Celadon")) fails e
      and e.message == "Celadon has an accepted batch. Take that back first."
    works.mia.send(works.taking_back(0))
    works.mia.send(works.setting_aside("Celadon"))
    expect works.mia.send(works.setting_aside("Celadon")) fails e
      and e.message == "Celadon has already been set aside."
    expect listed(works) == ["Celadon"]
  })
}

test "a recipe that's set aside isn't suggested, and can't be accepted alone or in a combination" {
  play(() => {
    works = busy_works()
    parts = works.review().combination?.parts else panic("there is one")
    works.mia.send(works.setting_aside("Blue"))
    expect works.suggested() == ["4 Clear: 40 kg", "1 Celadon: 25 kg"]
    expect works.combined() == "1 Celadon, 3 Clear: 55 kg"
    for call in [
      works.accepting("Blue", 1),
      Server.decisions.accept_combination(works.turn(), Seen.of(parts)),
    ] {
      expect works.mia.send(call) fails e
        and e.message == "Blue has been set aside as not mixed. Put it back first."
    }
  })
}

test "a recipe stays aside through a return, a move and a restart, but not into the next count" {
  play(() => {
    works = busy_works()
    works.mia.send(works.setting_aside("Blue"))
    works.send_back()
    works.hand_in(march)
    works.move(march, february)
    restart_server()
    expect listed(works, february) == ["Blue"]
    expect works.combined(february) == "1 Celadon, 3 Clear: 55 kg"

    works.close(february)
    expect listed(works, february) == ["Blue"]
    expect works.mia.send(works.putting_back("Blue", february)) fails e
      and e.message == "This count has already been closed."
    expect history_of(works.sam, february) == [
      "sam started the count",
      "sam handed it in",
      "mia returned it",
      "sam handed it in",
      "mia moved it from March 2027 to February 2027",
      "mia closed it",
    ]

    works.hand_in_short(busy)
    expect listed(works).is_empty() and works.combined() == "2 Blue, 1 Celadon, 2 Clear: 65.4 kg"
  })
}

test "a recipe stays aside when it's edited, and is still named when it's removed" {
  play(() => {
    works = busy_works()
    works.mia.send(works.setting_aside("Blue"))
    works.edit_recipe("Blue", details => {
      details.name = "Azure"
      details.ingredients[2].weight = 0.1
    })

    expect works.suggested() == ["4 Clear: 40 kg", "1 Celadon: 25 kg"]
    works.remove_recipe("Azure")
    expect listed(works) == ["Blue"]
    works.mia.send(works.putting_back("Blue"))
    expect history_of(works.mia)[2..] == ["mia set Blue aside as not mixed", "mia put Blue back"]
  })
}

test "setting aside and putting back are decisions, which put other screens out of date" {
  play(() => {
    works = busy_works()
    (accepting, setting_aside) = (works.accepting("Clear", 1), works.setting_aside("Clear"))
    works.mia.send(works.setting_aside("Blue"))
    (combining, putting_back) = (works.accepting_combination(), works.putting_back("Blue"))
    for call in [accepting, setting_aside] {
      expect works.mia.send(call) fails e and e.code == "changed_elsewhere"
    }

    works.mia.send(putting_back)
    for call in [combining, putting_back] {
      expect works.mia.send(call) fails e and e.code == "changed_elsewhere"
    }
  })
}

test "if a recipe is set aside just as its combination is accepted, only one of them happens" {
  play(() => {
    works = busy_works()
    managers = [copy works.mia, invited("max", :manager).0]
    choices = [works.accepting_combination(), works.setting_aside("Blue")]
    simulate(only: [], () => {
      replies = tasks.map_index(2, i => managers[i].post_call(choices[i]))
      expect replies.count(reply => reply.status() == 200) == 1
    })

    review = works.review()
    expect (review.accepted.size, review.set_aside.size) is (3, 0) | (0, 1)
  })
}

test "whoever handed the count in can't set a recipe aside or put one back, even once promoted" {
  play(() => {
    works = busy_works()
    works.mia.send(works.setting_aside("Blue"))
    call = each(works.setting_aside("Clear"), works.putting_back("Blue"))
    expect works.sam.send(call) fails e and e.message == "Only a manager can review a count."
    works.promote_sam()
    expect works.sam.send(call) fails e and e.message.contains("You handed this count in")
  })
}
