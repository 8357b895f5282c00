// The laundry's rooms, and every piece of washing in them.

// `sniff_depth` is the most layers that the smell of the sea gets through in that room.
pub table Room | title: Str     | sniff_depth: Int {
  wash         | "wash house"   | 1
  dry          | "drying green" | 3
  iron         | "ironing room" | 2
}

pub fn Room.next(self) -> Room {
  match self {
    :wash => :dry
    :dry => :iron
    :iron => :wash
  }
}

pub type Kind = sheet | sack | basket | clothing

pub type Pounds = Int where 1 <= it <= 5

// Five pieces weigh the same as the skin, so that a weight alone seldom gives it away.
pub table Piece | title: Str      | kind: Kind | weight: Pounds {
  linen         | "linen sheet"   | :sheet     | 2
  cotton        | "cotton sheet"  | :sheet     | 2
  flannel       | "flannel sheet" | :sheet     | 2
  tartan        | "tartan sheet"  | :sheet     | 2
  striped       | "striped sheet" | :sheet     | 2
  patched       | "patched sheet" | :sheet     | 2
  flour         | "flour sack"    | :sack      | 3
  meal          | "meal sack"     | :sack      | 3
  peat          | "peat sack"     | :sack      | 3
  willow        | "willow basket" | :basket    | 4
  reed          | "reed basket"   | :basket    | 4
  hazel         | "hazel basket"  | :basket    | 4
  skin          | "sealskin"      | :clothing  | 5
  blanket       | "blanket"       | :clothing  | 5
  quilt         | "quilt"         | :clothing  | 5
  cloak         | "cloak"         | :clothing  | 5
  coat          | "coat"          | :clothing  | 5
  kilt          | "kilt"          | :clothing  | 5
  jersey        | "jersey"        | :clothing  | 3
  shawl         | "shawl"         | :clothing  | 2
  apron         | "apron"         | :clothing  | 1
}

pub fn Piece.is_wrapper(self) -> Bool { @kind is not :clothing }
