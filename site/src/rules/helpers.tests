import ./readings { Kwh, Reading, Readings }
import ./season { Month }
import ./tower { Home }

pub fn numbered(number: Int) -> Home {
  tower.home_numbered(number) else panic("there's no such home")
}

// Every home is lived in, and uses the same in every month.
pub fn even_readings(kwh: Kwh) -> Readings {
  var even = Readings()
  for home in tower.homes {
    for month in Month.all { even.set(home, month, Reading { kwh }) }
  }

  even
}

pub const empty_home = Reading { kwh: 30, is_vacant: true }
