// The stock that the page starts with. The brands are made up, and some of the lines are near
// misses, as they would be on real shelves.
import ./parts {
  Aspect, BoltPattern, Bore, LoadIndex, Offset, RimDiameter, RimWidth, Tire, TireWidth, Wheel,
  WheelLoad,
}
import ./stock { Count, Price, Stock }

type WheelRow = (Text, RimDiameter, RimWidth, Offset, BoltPattern, Bore, WheelLoad, Count, Price)
type TireRow = (Text, TireWidth, Aspect, RimDiameter, LoadIndex, RimWidth, RimWidth, Count, Price)

const wheels: List<WheelRow> = [
  ("Hagane Steel", 14, 4.5, 45, :four_100, 56.1, 400, 12, 5_500),
  ("Sakura Ten", 14, 4.5, 43, :four_100, 67.1, 420, 8, 11_800),
  ("Kaze Five", 14, 5.5, 42, :four_100, 67.1, 480, 4, 12_900),
  ("Sakura Ten", 15, 4.5, 45, :four_100, 67.1, 420, 4, 14_300),
  ("Takumi Mesh", 15, 5.0, 42, :four_100, 54.1, 400, 4, 24_200),
  ("Hagane Steel", 15, 5.5, 45, :four_100, 56.1, 500, 8, 6_800),
  ("Kaze Five", 15, 6.0, 43, :four_100, 67.1, 520, 6, 15_400),
  ("Raijin RS", 15, 7.0, 30, :four_100, 73.1, 500, 4, 29_700),
  ("Kaze Five", 15, 6.0, 45, :four_114, 67.1, 520, 4, 14_900),
  ("Takumi Mesh", 16, 5.0, 45, :four_100, 54.1, 400, 3, 28_600),
  ("Sakura Ten", 16, 6.0, 45, :four_100, 67.1, 520, 4, 18_700),
  ("Raijin RS", 16, 6.5, 47, :four_100, 73.1, 520, 4, 33_000),
  ("Kaze Five", 16, 6.5, 48, :five_100, 73.1, 600, 8, 17_600),
  ("Hagane Steel", 16, 6.5, 40, :five_114, 64.1, 760, 8, 8_900),
  ("Sakura Ten", 16, 6.5, 48, :five_114, 73.1, 650, 4, 19_300),
  ("Iwa Trail", 16, 7.0, 35, :five_114, 73.1, 820, 5, 23_100),
  ("Kaze Five", 16, 6.5, 41, :five_115, 70.3, 690, 4, 16_500),
  ("Kaze Five", 17, 7.0, 48, :five_100, 73.1, 620, 4, 21_500),
  ("Takumi Mesh", 17, 7.5, 42, :five_100, 56.1, 620, 4, 36_300),
  ("Raijin RS", 17, 8.0, 35, :five_100, 73.1, 640, 4, 41_800),
  ("Kaze Five", 17, 7.0, 40, :five_114, 73.1, 760, 8, 21_500),
  ("Sakura Ten", 17, 7.0, 53, :five_114, 73.1, 690, 4, 22_600),
  ("Iwa Trail", 17, 7.5, 38, :five_114, 73.1, 850, 4, 27_500),
  ("Takumi Mesh", 17, 7.0, 45, :five_114, 60.1, 650, 2, 35_200),
  ("Takumi Mesh", 17, 7.5, 45, :five_112, 66.6, 690, 4, 37_400),
  ("Sakura Ten", 18, 7.5, 48, :five_100, 73.1, 620, 4, 28_600),
  ("Raijin RS", 18, 8.0, 45, :five_100, 73.1, 650, 4, 49_500),
  ("Raijin RS", 18, 9.5, 38, :five_100, 73.1, 690, 4, 53_900),
  ("Kaze Five", 18, 7.0, 42, :five_114, 73.1, 780, 4, 26_400),
  ("Takumi Mesh", 18, 7.5, 45, :five_114, 67.1, 740, 6, 42_900),
  ("Raijin RS", 18, 8.0, 45, :five_114, 73.1, 690, 4, 49_500),
  ("Raijin RS", 18, 8.5, 35, :five_120, 72.6, 720, 4, 52_800),
]

const tires: List<TireRow> = [
  ("Midori Eco", 155, 65, 14, 75, 4.5, 5.5, 16, 5_900),
  ("Shizuka Tour", 165, 60, 14, 75, 4.5, 6.0, 4, 8_200),
  ("Midori Eco", 175, 70, 14, 84, 4.5, 6.0, 8, 7_400),
  ("Shizuka Tour", 185, 65, 14, 86, 5.0, 6.5, 2, 9_600),
  ("Midori Eco", 165, 55, 15, 75, 4.5, 6.0, 8, 8_800),
  ("Kamisori Sport", 165, 50, 15, 73, 4.5, 5.5, 4, 12_100),
  ("Midori Eco", 185, 60, 15, 84, 5.0, 6.5, 12, 9_400),
  ("Shizuka Tour", 175, 65, 15, 84, 5.0, 6.0, 4, 11_000),
  ("Kamisori Sport", 195, 55, 15, 85, 5.5, 7.0, 4, 15_400),
  ("Kamisori Sport", 165, 45, 16, 74, 5.0, 6.0, 4, 13_800),
  ("Shizuka Tour", 185, 55, 16, 83, 5.0, 6.5, 6, 14_300),
  ("Kamisori Sport", 195, 50, 16, 84, 5.5, 7.0, 4, 17_600),
  ("Midori Eco", 205, 55, 16, 91, 5.5, 7.5, 12, 12_700),
  ("Shizuka Tour", 205, 60, 16, 92, 5.5, 7.5, 4, 15_900),
  ("Midori Eco", 215, 65, 16, 98, 6.0, 7.5, 8, 14_900),
  ("Daichi Cross", 215, 70, 16, 100, 5.5, 7.0, 4, 17_100),
  ("Midori Eco", 215, 45, 17, 87, 7.0, 8.0, 8, 15_400),
  ("Kamisori Sport", 225, 45, 17, 94, 7.0, 8.5, 4, 23_700),
  ("Shizuka Tour", 205, 50, 17, 93, 5.5, 7.5, 4, 19_800),
  ("Shizuka Tour", 215, 60, 17, 96, 6.0, 7.5, 8, 19_300),
  ("Midori Eco", 215, 60, 17, 100, 6.0, 7.5, 4, 17_600),
  ("Daichi Cross", 225, 60, 17, 99, 6.0, 8.0, 5, 21_500),
  ("Daichi Cross", 225, 65, 17, 102, 6.0, 8.0, 3, 22_600),
  ("Kamisori Sport", 215, 40, 18, 89, 7.0, 8.5, 4, 26_400),
  ("Shizuka Tour", 225, 40, 18, 92, 7.5, 9.0, 8, 24_200),
  ("Kamisori Sport", 245, 35, 18, 92, 8.0, 9.5, 4, 34_100),
  ("Shizuka Tour", 225, 50, 18, 99, 6.0, 8.0, 4, 26_400),
  ("Daichi Cross", 225, 55, 18, 98, 6.0, 8.0, 4, 25_300),
  ("Daichi Cross", 235, 55, 18, 100, 6.5, 8.5, 4, 27_500),
]

pub fn sample_stock() -> Stock {
  var stock = Stock()
  fill(edit stock)
  stock
}

// Fills empty shelves. The new lines get new ids, so that an old pin or an Undo can't mistake one
// for another part.
pub fn fill(edit stock: Stock) {
  for (name, diameter, width, offset, bolts, bore, max_load, count, price) in wheels {
    wheel = Wheel { name, diameter, width, offset, bolts, bore, max_load }
    stock.add_wheel(wheel, count, price) catch _ { panic("a sample wheel is listed twice") }
  }

  for (
    name,
    width,
    aspect,
    rim_diameter,
    load_index,
    narrowest_rim,
    widest_rim,
    count,
    price,
  ) in tires {
    tire = Tire { name, width, aspect, rim_diameter, load_index, narrowest_rim, widest_rim }
    stock.add_tire(tire, count, price) catch _ { panic("a sample tire is listed twice") }
  }
}
