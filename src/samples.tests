// The voyage that most tests use.
import ../share/charter { Charter, Name, Terms }

pub fn sample_charter(ship: Name = "Petrel") -> Charter {
  Charter {
    ship,
    company: "Northgate Grain",
    from_port: "Santos",
    to_port: "Rotterdam",
    terms: Terms { speed: 13, max_wind: 4, max_waves: 1.25, daily_hire: 18_000 },
  }
}
