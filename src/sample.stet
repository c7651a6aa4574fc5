// A made-up school, for a director to try the app on.
import calls
import server/backend { Staff, Tx }
import server/private_rows { Private }
import ../share/sections { Color, FloatLength, Headcount, Name, RowWidth, Rows, Section, Spacing }
import ./access
import ./history
import ./state { State }
import ./walking_time

export mutation load(staff: Staff, edit db: State, edit tx: Tx) {
  if db.sections.size() > 0 {
    fail calls.invalid("The sample can only be loaded while the parade is empty.")
  }

  for section in sample_sections() {
    id = tx.new_id()
    db.sections.insert(id, Private(staff.id, section))
    if section.name == rejoin_behind { db.plan.rejoin = :behind(id) }
  }

  walking_time.check_leaves_time_to_walk(db, access.director(staff))
  history.record_and_reopen(edit db, edit tx, :loaded_sample)
}

const rejoin_behind = "Filhos de Iemanjá"

fn sample_sections() -> List<Section> {
  bateria = Rows { headcount: 274, width: 10, spacing: 1.6 }
  [
    Section { ..wing("Comissão de Frente", :gold, 15, 3, 6), performance: 75 },
    Section { ..wing("Mestre-sala e Porta-bandeira", :white, 2, 2, 20), performance: 45 },
    float("Abre-alas: A Nascente", :turquoise, 55),
    wing("Gotas de Orvalho", :blue, 180, 8, 2),
    wing("Ala das Baianas", :white, 82, 6, 3),
    wing("Povos da Floresta", :green, 210, 8, 2),
    Section { name: "Bateria", color: :red, formation: :drummers(bateria) },
    wing("Passistas", :gold, 64, 5, 2.5),
    float("O Canto da Iara", :violet, 35),
    wing("Vitórias-régias", :green, 190, 8, 2),
    wing("Botos Cor-de-rosa", :pink, 220, 9, 2),
    wing("Ala das Crianças", :orange, 110, 8, 1.75),
    float("O Encontro das Águas", :turquoise, 40),
    wing("Lavadeiras", :violet, 200, 8, 2),
    wing("Pescadores", :orange, 230, 9, 2),
    wing(rejoin_behind, :blue, 240, 9, 2),
    float("O Rio Vira Mar", :gold, 45),
    wing("Compositores", :green, 70, 7, 2),
    wing("Velha Guarda", :pink, 60, 6, 2.5),
  ]
}

fn wing(
  name: Name,
  color: Color,
  headcount: Headcount,
  width: RowWidth,
  spacing: Spacing,
) -> Section {
  Section { name, color, formation: :dancers(Rows { headcount, width, spacing }) }
}

fn float(name: Name, color: Color, length: FloatLength) -> Section {
  Section { name, color, formation: :float(length) }
}
