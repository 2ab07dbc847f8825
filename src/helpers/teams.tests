// The small companies that scenes start from.
import ../planning/groups { usual_rules }
import ./requests { keeping, record_rules }
import ./staff { Employee, as_secretary, hire, id_of, rename }

pub data Team { almaz: Employee, dawit: Employee, hana: Employee, yonas: Employee }

// Up to $50,000.00 takes Almaz, or Dawit with Hana or Yonas. More takes Almaz and any of those.
pub fn set_up_team() -> Team {
  record_rules(usual_rules())
  Team {
    yonas: hire("Yonas", :manager, "Export"),
    almaz: hire("Almaz", :director, "Board"),
    dawit: hire("Dawit", :manager, "Finance"),
    hana: hire("Hana", :manager, "Export"),
  }
}

pub data Office { almaz: Employee, dawit: Employee, hana: Employee, selam: Employee }

// Hamburg takes Almaz and a manager. Trieste takes Almaz, or Dawit with Hana. Selam is the
// secretary, and has no authority.
pub fn set_up_contracts() -> Office {
  selam = Employee { client: as_secretary(), id: id_of(as_secretary(), "secretary") }
  rename(selam.client, selam.id, "Selam")
  record_rules(usual_rules())
  hana = hire("Hana", :manager, "Export")
  hana.client.send(keeping("Hamburg", "50,000.01", 10, 12))
  hana.client.send(keeping("Trieste", "50,000.00", 10, 10))
  Office {
    dawit: hire("Dawit", :manager, "Finance"),
    almaz: hire("Almaz", :director, "Board"),
    hana,
    selam,
  }
}
