import ../helpers/small_maps { in_a_row }
import ./care { Care }
import ./counts { Count }

const towns: List<Town> = [
  Town { name: "West", x: 0, y: 0, population: 100, offers: [:general] },
  Town { name: "Middle", x: 10, y: 0, population: 300 },
  Town { name: "East", x: 50, y: 0, population: 900, offers: [:general, :cardiology] },
]

const year: List<Count> = [
  Count { home: 0, hospital: 0, specialty: :general, urgency: :urgent, admissions: 10 },
  Count { home: 1, hospital: 2, specialty: :general, urgency: :urgent, admissions: 4 },
  Count { home: 1, hospital: 2, specialty: :cardiology, urgency: :urgent, admissions: 3 },
  Count { home: 2, hospital: 2, specialty: :general, urgency: :urgent, admissions: 20 },
]

fn two_regions(care: Care) -> Regions {
  var partition = Partition(3, in_a_row(3))
  partition.join(0, 1)
  describe(partition, towns, towns.map(town => town.name), Study(towns, year, care), 70)
}

test "a region has the figures of all its towns" {
  regions = two_regions(Care {})
  expect regions.all.map(region => region.name) == ["East", "West"]
  expect regions.of(0) == Region {
    id: 1,
    name: "West",
    hub: 0,
    towns: [0, 1],
    population: 400,
    balance: Balance { kept: 10, sent: 7 },
    bed_days: Balance { kept: 50, sent: 41 },
    bypassing: 4,
    is_short: true,
  }

  expect regions.total() == Balance { kept: 30, sent: 7, received: 7 }
  expect regions.short_count() == 1
}

test "a region that treats nobody is named for its largest town" {
  region = two_regions(Care { specialty: :cardiology }).of(0)
  expect region.name == "Middle" and not region.treats_anyone()
}

test "a state with no towns has no regions, and nothing to send" {
  regions = describe(Partition(0, []), [], [], Study([], [], Care {}), 70)
  expect regions.all == [] and regions.total() == Balance {}
}

test "a study leaves out the other specialties and urgencies, for every figure" {
  others = [
    Count { home: 1, hospital: 2, specialty: :general, urgency: :elective, admissions: 100 },
    Count { home: 0, hospital: 2, specialty: :cardiology, urgency: :urgent, admissions: 1000 },
  ]
  study = Study(towns, others + year, Care { specialty: :general, urgency: :urgent })
  expect study.admissions() == 34 and study.bypassing() == 4
  expect study.bed_days.sum(flow => flow.admissions) == 170
}

test "a region is named for the town that treats the most, counting everyone who comes" {
  visits = [(0, 0, 3), (2, 0, 3), (1, 1, 5)].map(((home, hospital, admissions)) => Count {
    home,
    hospital,
    specialty: :general,
    urgency: :urgent,
    admissions,
  })

  var partition = Partition(3, in_a_row(2))
  partition.join(0, 1)
  regions =
    describe(partition, towns, towns.map(town => town.name), Study(towns, visits, Care {}), 70)
  expect regions.of(1).name == "West"
}

test "a region treats someone even if they all come from elsewhere" {
  region = two_regions(Care { specialty: :cardiology }).of(2)
  expect region.balance == Balance { received: 3 } and region.treats_anyone()
}
