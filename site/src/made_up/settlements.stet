// The towns of Alto Araçá, a state that doesn't exist. The cities are placed by hand, and the
// smaller towns are scattered among them from a fixed seed.
import random { Rng }
import ../rules/care { Specialty }
import ../rules/town { Town }
import ./plane { Point, points }

const state_shape = points([
  (150.0, 80.0), (270.0, 45.0), (370.0, 95.0), (470.0, 55.0), (600.0, 60.0), (680.0, 130.0),
  (660.0, 230.0), (690.0, 320.0), (640.0, 420.0), (625.0, 520.0), (570.0, 630.0), (470.0, 605.0),
  (400.0, 540.0), (300.0, 580.0), (190.0, 545.0), (130.0, 455.0), (55.0, 400.0), (75.0, 290.0),
  (135.0, 215.0), (100.0, 140.0),
])

const basic: List<Specialty> = [:general, :obstetrics, :pediatrics, :orthopedics]

const cities: List<Town> = [
  city("Porto Araçá", 662, 318, 1_380_000, [:cardiology, :oncology, :neurosurgery]),
  city("Santa Iolanda", 462, 300, 410_000, [:cardiology, :oncology]),
  city("Serra da Glória", 492, 520, 320_000, [:cardiology, :oncology, :neurosurgery]),
  city("Barra do Jatobá", 165, 365, 240_000, [:cardiology, :oncology, :neurosurgery]),
  city("Juazeiro Velho", 300, 125, 210_000, [:cardiology, :oncology]),
  city("Areia Clara", 600, 135, 170_000, [:cardiology]),
  city("Ilha Serena", 604, 462, 130_000, []),
  city("Pedra Sonora", 335, 425, 110_000, [:cardiology]),
  city("Umburana", 305, 268, 84_000, []),
  city("Buriti Fundo", 165, 175, 78_000, []),
  city("Três Cacimbas", 455, 135, 92_000, []),
  city("Ouro Pálido", 240, 510, 66_000, []),
]

fn city(name: Str, x: u16, y: u16, population: Int, advanced: [Specialty]) -> Town {
  Town { name, x, y, population, offers: basic + advanced }
}

// The places outside the state are only there to give its outer towns an edge.
pub data Settlements { towns: List<Town>, outside: List<Point> }

pub fn settle() -> Settlements {
  var rng = random.new(11)
  var towns = copy cities
  var outside = List<Point>()
  var names = town_names(edit rng)
  for site in scatter(edit rng)[cities.size..] {
    if not site.is_inside(state_shape) {
      outside.push(site)
      continue
    }

    name = names.pop() else panic("there are more names than towns")
    towns.push(small_town(name, site, edit rng))
  }

  Settlements { towns, outside }
}

pub fn seat_of(town: Town) -> Point { Point { x: F64(town.x), y: F64(town.y) } }

// Towns crowd together on the coast, and thin out inland.
fn scatter(edit rng: Rng) -> List<Point> {
  var sites = cities.map(seat_of)
  for _ in 0..6000 {
    site = Point { x: F64(rng.between(-30, 780)), y: F64(rng.between(-30, 700)) }
    room = 44.0 - site.x / 48.0
    if sites.all(other => other.distance(site) >= room) { sites.push(site) }
  }

  sites
}

fn small_town(name: Str, site: Point, edit rng: Rng) -> Town {
  population = (15_000.0 * (0.6 * rng.normal()).exp()).clamp(4000.0, 60_000.0).to_int_clamped()
  wards = match population {
    0..26_000 => 0
    26_000..30_000 => 1
    30_000..40_000 => 2
    else => 3
  }

  (x, y) = (u16(site.x.to_int_clamped()), u16(site.y.to_int_clamped()))
  Town { name, x, y, population, offers: basic[..wards] }
}

fn town_names(edit rng: Rng) -> List<Text> {
  places = "Poço,Riacho,Campo,Morro,Brejo,Alto,Vale,Sítio,Rancho".split(',').list()
  things = "Angico,Cedro,Ipê,Sabiá,Tatu,Mandacaru,Pequi,Caju,Ingá,Carcará,Umbu".split(',').list()
  roots = "Ita,Ibi,Jaci,Piri,Ara,Gua,Cari,Tabo,Mara,Uru".split(',').list()
  endings = "poema,tinã,rema,mirá,cuara,nhama,jubá".split(',').list()
  var names = places.flat_map(place => things.map(thing => "{place} do {thing}"))
  names.append(roots.flat_map(root => endings.map(ending => "{root}{ending}")))
  rng.shuffle(edit names)
  names
}
