// The harvests that a delivery can be. They differ only in color.

pub table Crop | label: Str    | color: u32 {
  red_wheat    | "red wheat"   | 0xd9482f
  maize        | "maize"       | 0xf7bd2e
  blue_corn    | "blue corn"   | 0x4a8fdb
  green_spelt  | "green spelt" | 0x86b840
  purple_rye   | "purple rye"  | 0xa262c4
  oats         | "oats"        | 0xf4ead0
  durum        | "durum"       | 0xf5821f
  teal_barley  | "teal barley" | 0x2aa89a
  pink_millet  | "pink millet" | 0xee93ab
  buckwheat    | "buckwheat"   | 0x96664a
}
