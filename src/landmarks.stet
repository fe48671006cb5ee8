// The landmarks. Every valley has the same ones, in different places.
import error
import json { Json }

// `height` is how many metres it stands above the ground. A sighting is of its top.
pub table Landmark | height: u8 {
  beacon_hill      | 12
  crown_hill       | 12
  abbey_spire      | 30
  yew_tree         | 20
  viaduct          | 8
  dovecote         | 10
  eagle_rock       | 18
  flagstaff        | 16
  gibbet           | 6
  hermitage        | 8
  iron_cross       | 8
  juniper_cairn    | 4
  kings_barrow     | 6
  lone_pine        | 24
  mine_chimney     | 28
  needle           | 22
  old_mill         | 18
  plague_stone     | 4
  quarry_crane     | 14
  ravens_oak       | 20
  shepherds_hut    | 4
  three_sisters    | 10
  urn_column       | 16
  watchtower       | 25
}

pub Landmark is Json

// The two hilltops whose true positions every mapmaker is given.
pub const hilltops: [Landmark; 2] = [:beacon_hill, :crown_hill]

pub fn Landmark.is_hilltop(self) -> Bool { self is :beacon_hill | :crown_hill }

// Requests name a landmark in plain text. If they had a `Landmark`, the tests that search every
// route would try all 24 in each, and take many times as long.
pub fn named(name: Str) -> Landmark {
  Landmark.from_name(name)
    else fail error.bad_request("there's no such landmark", code: "unknown_landmark")
}
