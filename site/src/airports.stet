// Airports to start a study from. The figures are approximate, and the planner can overwrite them.
import json { Json }

// `summer` is a hot afternoon, in °C.
pub table Airport | code: Str | city: Str | latitude: F64 | longitude: F64 | elevation: Int
    | summer: Int {
  ahmedabad  | "AMD" | "Ahmedabad"          | 23.077 | 72.635 | 58   | 43
  amritsar   | "ATQ" | "Amritsar"           | 31.710 | 74.797 | 230  | 42
  bengaluru  | "BLR" | "Bengaluru"          | 13.199 | 77.706 | 915  | 34
  chennai    | "MAA" | "Chennai"            | 12.994 | 80.171 | 16   | 39
  delhi      | "DEL" | "Delhi"              | 28.566 | 77.103 | 237  | 44
  dibrugarh  | "DIB" | "Dibrugarh"          | 27.484 | 95.017 | 110  | 31
  guwahati   | "GAU" | "Guwahati"           | 26.106 | 91.586 | 49   | 32
  hyderabad  | "HYD" | "Hyderabad"          | 17.240 | 78.429 | 617  | 40
  jaipur     | "JAI" | "Jaipur"             | 26.824 | 75.812 | 385  | 43
  kochi      | "COK" | "Kochi"              | 10.152 | 76.402 | 9    | 33
  kolkata    | "CCU" | "Kolkata"            | 22.655 | 88.447 | 5    | 37
  leh        | "IXL" | "Leh"                | 34.136 | 77.547 | 3256 | 24
  mumbai     | "BOM" | "Mumbai"             | 19.089 | 72.868 | 11   | 34
  port_blair | "IXZ" | "Port Blair"         | 11.641 | 92.730 | 4    | 32
  srinagar   | "SXR" | "Srinagar"           | 33.987 | 74.774 | 1655 | 30
  trivandrum | "TRV" | "Thiruvananthapuram" | 8.482  | 76.920 | 5    | 32
}

pub Airport is Json

// Where a flight that can't land might go instead.
pub table alternate(airport: Airport) -> Airport {
  :ahmedabad                   => :mumbai
  :amritsar or :jaipur or :leh => :delhi
  :bengaluru or :port_blair    => :chennai
  :chennai or :hyderabad       => :bengaluru
  :delhi                       => :jaipur
  :dibrugarh or :kolkata       => :guwahati
  :guwahati                    => :kolkata
  :kochi                       => :trivandrum
  :mumbai                      => :ahmedabad
  :srinagar                    => :amritsar
  :trivandrum                  => :kochi
}

const earth_radius = 6371.0

// The great-circle distance, to the nearest 10 km.
pub fn distance(from: Airport, to: Airport) -> Int {
  (north_1, north_2) = (from.latitude.to_radians(), to.latitude.to_radians())
  east = (to.longitude - from.longitude).to_radians()
  cosine = north_1.sin() * north_2.sin() + north_1.cos() * north_2.cos() * east.cos()
  kilometres = earth_radius * min(cosine, 1.0).acos()
  10 * ((kilometres / 10.0).round().to_int() else panic("a distance is always a number"))
}

expect distance(:delhi, :mumbai) == 1140
expect distance(:chennai, :port_blair) == 1370
expect Airport.all.all(airport => distance(airport, airport) == 0)
