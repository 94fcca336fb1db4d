// The marks on the map that words have to keep clear of.
import ../made_up/plane { Point }
import ../made_up/settlements { seat_of }
import ../made_up/state { towns }
import ../rules/regions { treated_in_each }
import ../rules/study { Study }

pub const letter_width = 7.4

pub data Area { left: F64, top: F64, right: F64, bottom: F64 }

// The area that reaches `half_width` to each side of a point, and from `top` to `bottom` below it.
pub fn area_at(at: Point, half_width: F64, top: F64, bottom: F64) -> Area {
  Area { left: at.x - half_width, top: at.y + top, right: at.x + half_width, bottom: at.y + bottom }
}

pub fn Area.meets(self, other: Area) -> Bool {
  @left < other.right and other.left < @right and @top < other.bottom and other.top < @bottom
}

// Returns the radius of each town's hospital, which grows with the admissions that it takes. It's
// none if the town offers none of the chosen care.
pub fn hospital_radii(study: Study, zoom: F64) -> List<F64?> {
  treated = treated_in_each(towns.size, study)
  most = F64(max(treated.max() else 1, 1))
  List.filled_by(towns.size, town => {
    if not towns[town].offers.any(it => (study.care.specialty else it) == it) { return none }
    (3.2 + 8.0 * (F64(treated[town]) / most).sqrt()) / zoom.sqrt()
  })
}

pub fn hospital_areas(radii: [F64?]) -> List<Area> {
  var areas = List<Area>()
  for town, found in radii {
    radius = found else continue
    areas.push(area_at(seat_of(towns[town]), radius, -radius, radius))
  }

  areas
}

// The town that the selection follows. Its name is over its pin, or under it with the other towns'.
pub data Pin { town: Size, is_name_under: Bool }

// The room that a pin takes. `pixel` is how much of the map a pixel covers.
pub fn Pin.areas(self, is_named: Bool, pixel: F64) -> List<Area> {
  if is_named { [@head(pixel), @name(pixel)] } else { [@head(pixel)] }
}

pub fn Pin.head(self, pixel: F64) -> Area {
  area_at(seat_of(towns[@town]), 8.0 * pixel, -21.0 * pixel, 0.0)
}

pub fn Pin.name(self, pixel: F64) -> Area {
  half_width = F64(towns[@town].name.char_count()) * letter_width * pixel / 2.0
  (top, bottom) = if @is_name_under { (3.0, 21.0) } else { (-35.0, -19.0) }
  area_at(seat_of(towns[@town]), half_width, top * pixel, bottom * pixel)
}
