// Powders and recipes for trying the app out. They're ordinary rows, so a manager can edit or
// remove them.
import calls
import server/backend { Tx, User }
import ../share/colors { Color }
import ../share/weights { Portion, Weight }
import ./access
import ./state { Name, Powder, Recipe, State }

table Material | label: Str          | tolerance: Weight {
  silica       | "Silica"            | 0.5
  feldspar     | "Potash feldspar"   | 0.5
  nepheline    | "Nepheline syenite" | 0.25
  china_clay   | "China clay"        | 0.25
  ball_clay    | "Ball clay"         | 0.25
  whiting      | "Whiting"           | 0.25
  dolomite     | "Dolomite"          | 0.25
  talc         | "Talc"              | 0.1
  frit         | "Borax frit"        | 0.1
  iron         | "Red iron oxide"    | 0.05
  rutile       | "Rutile"            | 0.02
  tin          | "Tin oxide"         | 0.02
  copper       | "Copper carbonate"  | 0.02
  cobalt       | "Cobalt oxide"      | 0.005
}

data Glaze { name: Name, color: Color, parts: List<(Material, Portion)> }

const glazes: List<Glaze> = [
  Glaze {
    name: "Celadon",
    color: :celadon,
    parts: [(:feldspar, 10), (:silica, 7.5), (:whiting, 5), (:china_clay, 2.5), (:iron, 0.25)],
  },
  Glaze {
    name: "Tenmoku",
    color: :brown,
    parts: [(:feldspar, 11.25), (:silica, 6.5), (:whiting, 4.25), (:china_clay, 3), (:iron, 2.5)],
  },
  Glaze {
    name: "Floating Blue",
    color: :cobalt,
    parts: [(:nepheline, 11.8), (:frit, 6.75), (:silica, 5.1), (:rutile, 1), (:cobalt, 0.25)],
  },
  Glaze {
    name: "Glossy Clear",
    color: :clear,
    parts: [(:feldspar, 5), (:frit, 5), (:silica, 5), (:whiting, 5), (:ball_clay, 7)],
  },
  Glaze {
    name: "Oatmeal Matte",
    color: :oatmeal,
    parts: [(:feldspar, 12.5), (:china_clay, 6), (:dolomite, 5.5), (:rutile, 0.5)],
  },
  Glaze {
    name: "Tin White",
    color: :white,
    parts: [(:feldspar, 9), (:silica, 7), (:whiting, 4.5), (:ball_clay, 3), (:tin, 1.5)],
  },
  Glaze {
    name: "Oribe Green",
    color: :moss,
    parts: [(:feldspar, 9.7), (:silica, 6.3), (:whiting, 5.6), (:talc, 2), (:copper, 1.4)],
  },
]

export mutation load(user: User, edit db: State, edit tx: Tx) {
  access.permit(user, :keep_powders)
  if db.powders.size() > 0 {
    fail calls.forbidden("The sample is only for a store that has no powders yet.")
  }

  var ids = List<Text>()
  for material in Material.all {
    id = tx.new_id()
    db.powders.insert(id, Powder { name: material.label, tolerance: material.tolerance })
    ids.push(id)
  }

  for glaze in glazes {
    invariant every id: Text {
      identical(db.recipes.row(id), (old db).recipes.row(id))
        or ((old db).recipes.row(id) is none
          and db.saved_recipe(id)?.changed_after == db.counts_started)
    }

    formula = Map.of(glaze.parts, ((material, portion)) => (ids[Int(material)], portion))
    db.recipes.insert(
      tx.new_id(),
      state.secret(Recipe {
        name: glaze.name,
        color: glaze.color,
        formula,
        changed_after: db.counts_started,
      }),
    )
  }
}
