// An observation point, as both the server and the page know it.

pub type PlaceName = Text
  where not it.is_blank() and it.char_count() <= 40, "Enter a name of up to 40 characters."

pub type Miles = Decimal(1)

// How far down the river a point is. Alaska's longest river, the Yukon, is under 2,000 miles.
pub type Mile = Miles where 0 <= it <= 2_500, "Enter a mile from 0 to 2,500."

// People live at a settlement. A lookout is anywhere else that the river is watched from.
pub table PointKind | label: Str {
  settlement        | "Settlement"
  lookout           | "Lookout"
}

pub data Point { name: PlaceName, mile: Mile, kind: PointKind = :settlement }

// A point with its id.
pub data ListedPoint { key id: Text, point: Point }

// Some of the river's points, going downstream.
pub data PointList { is_practice: Bool, points: List<ListedPoint> }
