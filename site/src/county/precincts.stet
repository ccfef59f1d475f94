// Larkin County, which is made up, as it would be if nobody had made a mistake.
import random
import ../rules/figures { Figures }
import ../rules/hints { pack_size }
import ./county { Precinct }

pub const first_number = 101

const places: List<Text> = [
  "Alder Creek School",
  "Armory",
  "Ashby Library",
  "Bell Street Gym",
  "Birch Hollow Club",
  "Boathouse",
  "Canal Street Depot",
  "Cedar Falls Lodge",
  "Courthouse Annex",
  "Creamery Hall",
  "Dunmore Academy",
  "Eastgate Center",
  "Elks Lodge",
  "Fairgrounds",
  "Ferry Terminal",
  "Fire Station 2",
  "Fire Station 9",
  "Garnet High School",
  "Grange Hall",
  "Harbor Chapel",
  "Heron Lake Pavilion",
  "Ice Arena",
  "Ironworkers Hall",
  "Juniper School",
  "Kettle Ridge Barn",
  "Larkin College",
  "Legion Post 41",
  "Maple Court",
  "Millrace Museum",
  "Northside Library",
  "Oak Park Fieldhouse",
  "Odd Fellows Hall",
  "Opera House",
  "Pine Bluff School",
  "Quarry Road Church",
  "Riverside Center",
  "St. Brendan's Hall",
  "Sawyer Town Hall",
  "Senior Center",
  "Tamarack School",
  "Temple Beth El",
  "Union Station",
  "Valley Co-op",
  "Veterans Hall",
  "Water Works",
  "Westbrook School",
  "Willow Bend Club",
  "Youth Center",
]

// How many precincts share each hall, over and over.
const hall_sizes = [6, 4, 8, 5, 7, 6]

// These lie along the river, and have a levee question on their ballot.
const levee_district = [121, 186, 253, 314, 366]

const precincts_per_style = 24

pub fn invent_precincts(log_of: fn(Int) -> List<Text>) -> List<Precinct> {
  var precincts = List<Precinct>()
  for hall, place in places {
    for seat in 0..hall_sizes[hall % hall_sizes.size] {
      number = first_number + precincts.size

      // Each hall has two scanners, and its precincts take them by turns.
      scanner = "{(hall + 1).zero_pad(2)}{letter(seat % 2)}"
      (style, log) = (style_of(number), log_of(number))
      precincts.push(Precinct { name: "{number}", place, style, scanner, log })
    }
  }

  precincts
}

fn style_of(number: Int) -> Text {
  if levee_district.has(number) { return "M" }
  letter((number - first_number) / precincts_per_style)
}

fn letter(index: Int) -> Text { "ABCDEFGHIJKL"[index..index + 1] }

// Figures that balance, and are the same on every visit.
pub fn true_figures(number: Int) -> Figures {
  var rng = random.stream(1848, number)
  kept_by_printer = if levee_district.has(number) { 2 } else { 0 }
  issued = rng.between(10, 28) * pack_size - kept_by_printer
  scanned = issued * rng.between(480, 740) / 1000
  spoiled = rng.between(2, 19)
  provisional = rng.between(0, 14)
  unused = issued - scanned - spoiled - provisional
  Figures { issued, scanned, spoiled, provisional, unused, check_ins: scanned + provisional }
}
