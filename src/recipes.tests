import server/scenarios
import ./helpers { open_works }
import ./main { play }

with scenarios

test "a recipe needs a name of its own, and each of its powders once" {
  play(() => {
    works = open_works()
    expect works.add_recipe("celadon", [("Clay", 1)]) fails e
      and e.message == "There's already a recipe called Celadon."
    expect works.add_recipe("Slip", []) fails e
      and e.message == "A recipe needs at least one powder."
    expect works.add_recipe("Slip", [("Clay", 1), ("Clay", 2)]) fails e
      and e.message == "Clay is listed twice."
    unknown = Details { name: "Slip", ingredients: [Ingredient { powder_id: "gone", weight: 1 }] }
    expect works.mia.send(Server.recipes.add(unknown)) fails e
      and e.message.contains("has been removed")
  })
}

test "a recipe isn't edited or removed from a screen that's out of date" {
  play(() => {
    works = open_works()
    blue = works.recipe("Blue")
    renaming = Server.recipes.update(blue.id, Edit.of(blue.details, Details {
      ..blue.details,
      name: "Navy",
    }))

    _ = works.mia.send(renaming)
    expect works.mia.send(renaming) fails e and e.code == "changed_elsewhere"
    expect works.mia.send(Server.recipes.remove(Seen.of(blue))) fails e
      and e.code == "changed_elsewhere"
  })
}

test "a storekeeper can't read or change a recipe" {
  play(() => {
    works = open_works()
    (sam, blue, why) =
      (works.sam, works.recipe("Blue"), "Only a manager can see or change the recipes.")
    expect sam.send(Server.recipes.list()) fails e and e.message == why
    expect sam.send(Server.recipes.add(blue.details)) fails e and e.message == why
    expect sam.send(Server.recipes.update(blue.id, Edit.of(blue.details, blue.details))) fails e
      and e.message == why
    expect sam.send(Server.recipes.remove(Seen.of(blue))) fails e and e.message == why
  })
}
