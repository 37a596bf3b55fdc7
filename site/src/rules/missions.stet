// The three shifts that a trainee can fly. The places are real, and the schedules are made up.
import ./mission { Mission, Observation, Subject }
import ./timing { Span }
import ./vector { Vector }

pub const all: List<Mission> = [first_watch(), landing_sites(), long_stare()]

fn routine(name: Str, subject: Subject, start: Int, end: Int, tilt: Int = 0) -> Observation {
  Observation {
    name,
    subject,
    span: Span { start, end },
    tilt,
    is_protected: false,
    came_protected: false,
  }
}

fn protected(name: Str, subject: Subject, start: Int, end: Int, tilt: Int = 0) -> Observation {
  Observation {
    ..routine(name, subject, start, end, tilt: tilt),
    is_protected: true,
    came_protected: true,
  }
}

fn first_watch() -> Mission {
  Mission {
    title: "First watch",
    briefing: "A quiet survey with gaps to spare. Can you keep every picture on less fuel than the console would spend?",
    momentum: Vector { x: 2600, y: 1200, z: 2400 },
    sunlight: Vector { x: 44, y: 20, z: 36 },
    observations: [
      routine("Copernicus", :crater, 16, 38, tilt: 30),
      protected("Shackleton", :ice, 52, 72),
      routine("Pleiades", :stars, 82, 100, tilt: 120),
      protected("Plato", :crater, 122, 148, tilt: -35),
      routine("Clavius", :crater, 162, 184),
      routine("Daedalus", :heat, 198, 220, tilt: 25),
      protected("Earthrise", :earth, 236, 258, tilt: 75),
      routine("Tycho", :crater, 274, 298, tilt: -40),
      protected("Tsiolkovskiy", :heat, 312, 340),
      routine("Hadley Rille", :rille, 370, 396, tilt: 45),
      protected("Cabeus", :ice, 410, 432, tilt: -20),
      routine("Horizon glow", :glow, 446, 466, tilt: -70),
      protected("Aristarchus", :crater, 490, 520, tilt: 35),
      routine("Schrödinger", :rille, 534, 554),
      routine("Orion", :stars, 566, 586, tilt: -110),
      protected("Peary", :ice, 600, 618),
      routine("Rima Hyginus", :rille, 626, 650, tilt: 40),
      protected("Jackson", :heat, 680, 706, tilt: -30),
    ],
  }
}

fn landing_sites() -> Mission {
  Mission {
    title: "Landing sites",
    briefing: "The schedule is packed and the Sun pushes harder. Few gaps are clear, so expect to give up a routine picture or two.",
    momentum: Vector { x: -1800, y: 2200, z: -2000 },
    sunlight: Vector { x: -34, y: 50, z: -44 },
    observations: [
      routine("Sinus Iridum", :crater, 6, 24),
      protected("Tranquility", :crater, 30, 50, tilt: 40),
      protected("Malapert", :ice, 62, 84, tilt: -45),
      routine("Von Kármán", :heat, 90, 116),
      routine("Marius Hills", :rille, 122, 150, tilt: 50),
      protected("Fra Mauro", :crater, 156, 178),
      routine("Haworth", :ice, 184, 202, tilt: -30),
      routine("Carina", :stars, 214, 236, tilt: 115),
      protected("Hadley Rille", :rille, 248, 274, tilt: -50),
      routine("Descartes", :crater, 280, 298),
      protected("Nobile", :ice, 304, 328, tilt: 35),
      routine("Moscoviense", :heat, 334, 356),
      protected("Taurus-Littrow", :rille, 362, 392, tilt: 55),
      routine("Tycho", :crater, 398, 416),
      routine("Faustini", :ice, 422, 444, tilt: -40),
      routine("Compton", :heat, 450, 472),
      protected("Earthrise", :earth, 478, 500, tilt: 80),
      routine("Reiner Gamma", :rille, 506, 528),
      protected("de Gerlache", :ice, 534, 558, tilt: -35),
      routine("Horizon glow", :glow, 570, 592, tilt: -70),
      routine("Gruithuisen", :crater, 598, 624),
      protected("Surveyor 7", :crater, 630, 656, tilt: 45),
      routine("Apollo Basin", :heat, 662, 684),
      routine("Andromeda", :stars, 690, 712, tilt: -100),
    ],
  }
}

fn long_stare() -> Mission {
  Mission {
    title: "The long stare",
    briefing: "Six protected observations run nose to tail, for longer than the wheels can last. Something will have to give.",
    momentum: Vector { x: 1500, y: -2400, z: 3000 },
    sunlight: Vector { x: 30, y: -48, z: 56 },
    observations: [
      routine("Archimedes", :crater, 10, 34, tilt: -30),
      protected("Shoemaker", :ice, 48, 72, tilt: 25),
      routine("Korolev", :heat, 84, 108),
      routine("Vallis Alpes", :rille, 126, 150, tilt: 45),
      protected("Impact site", :crater, 170, 210),
      protected("Impact flash", :heat, 216, 256, tilt: 30),
      protected("Rising plume", :glow, 262, 304),
      protected("Dust at dawn", :glow, 310, 350, tilt: -60),
      protected("Fresh crater", :crater, 356, 398),
      protected("Exposed ice", :ice, 404, 444, tilt: 35),
      routine("Magellanic Cloud", :stars, 462, 482, tilt: 110),
      protected("Earthrise", :earth, 496, 518, tilt: 75),
      routine("Clavius", :crater, 526, 550),
      routine("Giordano Bruno", :heat, 570, 594, tilt: -35),
      protected("Rima Ariadaeus", :rille, 616, 644, tilt: 40),
      routine("Amundsen", :ice, 658, 682),
    ],
  }
}
