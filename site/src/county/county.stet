// A county's precincts, apart from their figures. Every list of figures has them in this order.
import json { Json }
import unicode

// `log` has what its poll workers wrote.
pub data Precinct { name: Text, place: Text, style: Text, scanner: Text, log: List<Text> = [] }

pub data County { name: Text, precincts: List<Precinct> }
pub County is Json

pub fn County.name_of(self, row: Size) -> Str { @precincts[row].name }

pub fn County.halls(self) -> List<Text> { @precincts.map(precinct => precinct.place) }

pub fn County.row_of(self, name: Str) -> Size? {
  wanted = unicode.name_key(name)
  @precincts.find_where(precinct => unicode.name_key(precinct.name) == wanted)
}
