// The small companies that scenes start from.
import ../planning/groups { usual_rules }
import ./requests { going_away, keeping, record_rules, saving }
import ./staff { Employee, as_secretary, hire, id_of, rename }

pub data Team { almaz: Employee, dawit: Employee, hana: Employee, selam: Employee }

// Up to $50,000.00 takes Almaz, or Dawit with Hana. More takes Almaz and either of those. Selam is
// the secretary, and has no authority. They aren't hired in the order of their names, so that a
// list which is left in the order of their ids shows up.
pub fn set_up_team() -> Team {
  selam = Employee { client: as_secretary(), id: id_of(as_secretary(), "secretary") }
  rename(selam.client, selam.id, "Selam")
  record_rules(usual_rules())
  Team {
    hana: hire("Hana", :manager, "Export"),
    dawit: hire("Dawit", :manager, "Finance"),
    almaz: hire("Almaz", :director, "Board"),
    selam,
  }
}

// Yonas can sign whatever Hana can, but they're from one department.
pub fn set_up_team_with_yonas() -> Team {
  _ = hire("Yonas", :manager, "Export")
  set_up_team()
}

// Hamburg takes Almaz and a manager. Trieste takes Almaz, or Dawit with Hana.
pub fn set_up_contracts() -> Team {
  team = set_up_team()
  team.hana.client.send(keeping("Hamburg", "50,000.01", 10, 12))
  team.hana.client.send(keeping("Trieste", "50,000.00", 10, 10))
  team
}

// Hamburg is the only contract, and Almaz is away on all of its days.
pub fn set_up_stranded_hamburg() -> Team {
  team = set_up_team()
  team.hana.client.send(keeping("Hamburg", "50,000.01", 10, 12))
  team.almaz.client.send(going_away(10, 12))
  team
}

// Almaz is away on all of Hamburg's days, and Selam has chosen Dawit to save it on 10 March.
pub fn set_up_stand_in() -> Team {
  team = set_up_contracts()
  team.almaz.client.send(going_away(10, 12))
  team.selam.client.send(saving("Hamburg", team.dawit, team.almaz, 10))
  team
}
